# Duty Slips

Duty Slips is a web page for whoever coordinates an event's volunteers. You write the day as one plan of posts, shifts and the things that pass between people, such as a key or a radio. The page turns that into a printed slip for each volunteer. When the plan changes, it tells you which slips to print again.

It has no server, and saves your work in the browser. It's written in Stet, whose pages are experimental, and has been tried only in Chromium.

## Running it

    stet run --watch    # serves it at http://127.0.0.1:8080, and needs Node 22.15 or later
    stet test           # runs the tests, some of which need Chromium
    stet prove          # proves the claims
    stet release        # writes the site to site/dist

The plan is on the left, and you can click any words, time or name to change it. There are four tabs on the right:

- **Slip** shows any volunteer's slip as it will print.
- **Follow** traces each thing from hand to hand, and shows in red when nobody holds it.
- **To sort out** lists unfilled duties and the stand-ins who are free for them. It also warns of mistakes, such as a person in two places, or two volunteers, posts or things with one name.
- **Issue** has the stack to print, and the record of what was issued.

## An example: a late dropout

The page first opens on an invented charity walk with sixty volunteers. **Load the sample walk**, in the **File** menu, brings it back.

1. Open **Issue**, which says "60 new slips to print". On the day you'd print them now. Press **Mark as issued**, and it says "Every slip is up to date".
2. Open **Slip**, choose Priya Nair if she isn't showing, and press **Drops out**. **To sort out** opens, and lists her shift and the gate key as unfilled.
3. Under "Give it all to", press **Jo Whitlock**.
4. Open **Issue** again. It says "3 replacements to print", and that Priya's slip is no longer valid.

The replacements are No. 18 Gareth Bevan, No. 26 Jo Whitlock and No. 55 Tom Ashworth. Each is stamped "Revision 2", with its new lines flagged and its old ones struck out. Tom's includes these:

    Was  10:00  Field Gate  Give Gate key to Priya Nair 07700 900114
    New  10:00  Field Gate  Give Gate key to Jo Whitlock 07700 900816

Print those three, and press **Mark as issued** again.

## What's proved

The proofs cover the plan, the record of issues and the words that are worked out for each slip. They say nothing of a step that crashes or never ends. The files named here are in site/src.

**Slips** (wording.stet, wording_rules.stet, handovers.stet, custody.stet)

- Every handover is on both people's slips, with the same time, place and thing, and the other's name and phone. No slip has such a line without a handover.
- The handovers are the end of each shift and each stop of a thing. There's none where someone stays on at their post, or a thing that was left lying isn't picked up. Reliefs are paired as [Reliefs and the order of a day](#reliefs-and-the-order-of-a-day) says, and a relief is always on duty when the shift ends.
- Wherever Follow shows a thing in someone's hands at a stop, their slip has a line about it at that time. Someone who just keeps it there is told the place, unless they also get it or part with it in that minute.
- Besides its number and its handovers, a slip has these lines and no others: the volunteer's name, the event and its date, their shifts with times and instructions, directions to each place in their day, the notes and a line to sign for each thing that they carry, the briefing, the contact and where to report.
- A slip's day is in order of time, and a thing's lines follow its route, so nobody gives or leaves a thing before they hold it. A thing that's got and passed on in one minute has those two lines together. The stub gives the time and place of the first line.
- A thing's route has each of its stops once, in order of time and then as written. A stretch is a gap exactly when its duty is unfilled, or the thing is left lying until a later stop.

**Reissuing** (register.stet, changes.stet)

- The slips to print are just those that differ from the issued copy, or were never issued. Issuing one records its words, its revision, the time and the copy that it replaced.
- A replacement has the next revision and at least one flag. Without its struck lines it's today's wording, and without its new lines it's the issued one. A first issue has no flags, and an issued slip that's printed again has the same stamp and flags.

**Numbers** (numbering.stet, proofs/numbering.stet)

- No two volunteers have the same number at any one time, whatever the record holds.
- An issued slip keeps its number, even once it's withdrawn, and marking a slip changes nobody's number. Both rely on a sound record: if a damaged one has a number twice, only one of those slips keeps it.
- Everyone else gets the lowest numbers that are left, in the order they're listed.
- Dropping out, coming back, untying and **Tie handovers to shifts** leave the plan's names as they were. So they move no number, since numbers go only by those names and the record. Where a proof below says that a slip stays the same, it covers all but the number, which rests on this.
- A slip's wording starts with its volunteer's number, and the record keeps that when it's issued.

**Dropouts and removals** (plan.stet, plan_edits.stet, plan_names.stet, checks.stet, proofs/dropout_slips.stet, proofs/coming_back.stet)

- A dropout's duties stay at the same times and places, unfilled, and nobody else's change. No duty is ever filled by someone who isn't in the plan.
- To sort out lists each unfilled duty once, under the name of whoever left it, and no filled one.
- Each dropout's duties are left under a name of their own, and a stand-in who's given them all gets just those.
- A dropout changes only the slips that named them. There, their name and phone become "nobody yet (unfilled)", and no other words change. Lines that differ only in a name are sorted by it, so the proof leaves those slips' order open.
- Someone who's brought back has their name and phone, and fills just the duties that are still theirs. If they come straight back, every slip is word for word as it was.
- Removing a post or a thing loses no duty but its own.

**Ties** (plan.stet, plan_edits.stet, tying.stet, proofs/ties.stet)

- A tied handover agrees with its shift, in every plan that an edit or Undo can make.
- Tying changes only what the chosen way takes from the shift. Editing a tied handover, or giving just that one to a stand-in, treats its tie as the table in [Things that go with a shift](#things-that-go-with-a-shift) says. No edit to a handover changes a shift.
- Changing a shift keeps every tie and every handover. It changes only that shift's handovers, and only in what they take from it. A dropout, Bring back and giving all of a dropout's duties to one stand-in keep every tie too.
- Removing a shift, or its post, unties just its handovers, which keep their times and places. Those that were tied as it starts or holder only become unfilled, and are no dropout's. One that was tied as it ends keeps whoever you chose, even if they had that shift.
- Untying and **Tie handovers to shifts** change nothing but ties, and the button leaves existing ties alone. Ties make no difference to any slip, so neither causes a reprint.

**Pasting and saved work** (sign_ups.stet, app.stet)

- Pasting changes the name and phone of nobody who's already in the plan.
- The File menu replaces a plan, its record and its prints only after a yes.

## What's only tested

Any rule that isn't proved above is only tested. These are the main gaps:

- **What the page draws and prints** is only tested, so a slip could have the right words and show them wrongly. That includes a slip's top, its stub and its row in the record all showing the same number.
- **How typed words reach a slip** is taken as right by the proofs. That's reading a pasted list or a typed time, tidying spaces and accents, spelling out times and names, and sorting the names the same way each time.
- **The page's own work** is only tested: that each button calls the right rule, saving, Undo, Take back, the warnings, who's free for a duty, and any edit that isn't named above.
- **A slip's finer points** are only tested: a handover's own words, such as "Give" or "Relieved by", the rest of the order within a minute, and that the lines outside "Your day" come once each and in order. So is that no more lines are flagged than need be, which holds for up to 500 changed lines on a slip.
- **For dropouts,** only tests check the words that describe each unfilled duty, and that a duty stops being a dropout's for good once it's given to another.
- **For ties,** only tests check which ones the button chooses, and that after any run of edits the slips, Follow and the unfilled duties are as if it were all typed by hand.

## The finer rules

### Editing

An event fits in one day. Type a time as 9:30, 9.30, 930, 1415 or 2pm. In every time field, an hour from 1 to 5 with no leading zero and no "am" is the afternoon, so 1:30 is 13:30. For the night, type 01:30 or 1:30am. Times that are already saved stay as they are.

Words are saved as you type them. A time, or a volunteer's name or phone, isn't saved until you press Enter or leave its field, and can be lost before then. Saving each key would put half a time in the plan, and move a name's row as it's typed.

A post can't be removed while a thing changes hands there, tied or not, since that handover would have no place.

Undo covers the plan for up to 200 steps, until a reload or an edit in another tab. It never un-issues a slip, since the paper is still in someone's hand. A mistaken issue has its own **Take back** button, until a reload.

### Adding volunteers

Type or paste one to a line. Tabs, commas and semicolons separate the columns, and a cell that a spreadsheet put in quotes is one column, even over several lines (pasted_rows.stet).

- **The name** is the first column, up to any long number, which is one of four digits or more. If that column is a single word, any words that start the next column are the surname. A dash, a colon or a like mark after the name isn't part of it, but a hyphen inside it is. Row numbers of up to three digits and email addresses may come before the name. So may an empty column, but only on a line that has a phone (pasted_names.stet).
- **A phone** is a number of seven digits or more that isn't written as a date. It keeps its punctuation and an extension such as "ext 4" or "x4", and no other words. All of a line's phones are kept (phones.stet).
- **A date** is a day, a month and a year, in the usual orders. Unless it has slashes, its year has to be written in full, from 1900 to 2099 (dates.stet).
- **Everything else is left out,** email addresses included. The message says how many were added without a phone. A line stays in the box if it has no name before its first long number, or has a new phone for a name that's already listed (sign_ups.stet).

None of this applies to what's already in the plan, or is typed in its table. Columns can be ambiguous, so look over the table before you print. In these examples, → is a tab:

- A note can't be told from a name where a name could be. `Eve→vegan` is Eve vegan, `Ann Lee diabetic 07700 900123` is Ann Lee diabetic, and a row of headings becomes a volunteer.
- A surname is lost if the first column has two words, so `Mary Jo→Smith` is Mary Jo.
- An NHS number, a next of kin's phone, `2019-2024` and a date written as `19840503` are all taken for phones, and print on other people's slips. A phone that's written just like a date, such as `20 12 1984`, is left out.
- In a phone's own column, a number with only spaces or a phone's punctuation between them is read as part of it. So `07700 900123 2 children` gives 07700 900123 2, and `07700 900123 03-05-84` is kept whole.
- An extension has to be in its phone's column, so one that follows a comma is left out.

### Reliefs and the order of a day

You're relieved by someone who starts at your post just as you finish, or else by someone who came during your shift and stays longer. Several people are paired in the order they're written. Someone who stays on for another shift at a post was there already, so they're left out of that pairing, even after they drop out. Other unfilled shifts each count as a different person's.

A thing's holder keeps it until its next handover, so each time and place is written once. A stop that gets no line gets no directions either, but is warned of if it's somewhere else.

Within a minute, a slip has you part with things, finish, take over, start and get things, in that order. Last come those that you're keeping, as in "Have Bag with you here". A thing that's passed straight on is got directly before it's parted with.

A volunteer with no duties is in reserve, and gets a slip that says so. A phone on a slip comes after its name and reads from left to right, even if the name is in Arabic or Hebrew.

### Things that go with a shift

The button under a handover ties it to any one shift, changes its tie or unties it. It shows the shift and the way, and the shift's row names the things that are tied to it. New handovers start untied.

| Way | Time and place | Who gets it | If you change its time or place | If you change who gets it |
|-|-|-|-|-|
| As it starts | the shift's start | whoever has the shift | it becomes holder only | it's untied |
| Holder only | its own | whoever has the shift | it stays tied | it's untied |
| As it ends | the shift's end | your choice, or it's left there | it's untied | it stays tied |

Tied handovers follow their shift in the same step for Undo. If a shift's new time changes the order of a thing's handovers, a message says so. Tying a handover to a dropout's shift, as it starts or holder only, makes it that dropout's. To be free for a shift, someone has to be free wherever its holder would get, have or pass on a thing because of it.

Older plans open with nothing tied. **Tie handovers to shifts** gives each untied handover the first of these that fits, as it has done in the sample:

1. As it starts, if its holder has exactly one shift that starts at that time and place.
2. Holder only, if its holder has exactly one shift all day.
3. As it ends, if whoever had the thing before has exactly one shift that ends at that time and place.

A dropout counts as a person there, but a duty that's simply unfilled is nobody's. Nobody had a thing before if it was left lying at its previous handover.

### Bringing someone back

If a dropout can come after all, press **Bring back**, either where To sort out says that they dropped out or on their Withdrawn row in Issue's record. Their slip is then compared with the copy that they hold. Typing their name afresh adds a new person.

There's no button for someone who was never issued a slip and has no unfilled duty left, who dropped out before plans remembered their dropouts, or whose adding was undone.

A second dropout called Ann is listed as "Ann (2)" if any of the first's duties are still unfilled. She comes back as Ann.

### Numbers

Each slip has a number, as in "No. 45". They go 1, 2, 3 in order of name, reserves included, and a blank plan starts again from 1. Of two whose names are written exactly alike, whoever was added first comes first. A stand-in keeps their own number, and a dropout who was never issued a slip keeps their turn by name.

Until a slip is marked as issued, its number can move when someone is added or renamed. After that, the number stays through a change of name and every replacement, and only **Take back** frees it. So a newcomer to sixty issued slips is No. 61, whatever their name, though the stack still prints in order of name.

A slip that was issued before there were numbers is reissued with its number flagged as new, since its stub has none to tick off. An older plan with nothing issued just gets its numbers.

The record can be sorted by number. Searching it for a number that has a row shows that row and any name that has the number, and not the rows that only have those digits in a date, a revision or a longer number.

### Printing and marking

The page can't tell whether the printer worked, so marking is a separate step. Once any of a plan's slips has been sent to print, marking warns of each one that hasn't been sent with the words, the number and the revision that it has now.

Spare spaces, invisible hints at a line break among other words, and the two ways to encode an accent don't count as a change of wording. Other invisible characters do.

### Saved work

**File** saves or opens a copy, or starts a blank plan. A copy includes the record of issues, what had been sent to print, and the dropouts' names and phones. So saving one and opening it straight away never changes whether marking warns.

A copy can't know of later prints, in whichever browser it's opened, so save a new one after you print. If it was saved before any print, or before copies remembered prints, marking asks nothing until something is printed.

A saved plan or a copy is checked each time it's read. It's refused if a duty names someone who isn't in it, or a tied handover disagrees with its shift. If the browser's own plan can't be read, the page says so and shows no plan and no slips. Nothing writes over that plan or its record until you replace them from **File**.

## Limits

These are known, and not yet mended.

**Slips**

- A slip that's longer than a sheet gets no warning, and its stub can be split between two sheets.
- On a narrow screen, a slip cuts off a long phone.
- A phone that's typed in Instructions or **Any trouble** straight after an Arabic or Hebrew name has its halves swapped, there and on the slip. An English word between them, as in "on 07700 900100", keeps it in order.
- Some characters that don't print still call for a reprint, such as the direction marks around a phone from a contacts app, or a line that has only a soft hyphen.
- Walking time isn't checked, so someone can finish at one post and start miles away in the same minute.
- A slip can say "Nobody relieves you" while a colleague stays on at that post.

**Numbers and the record**

- A slip that's handed out before it's marked can lose its number to a newcomer. Two papers then have that number, and the warning comes only when the first is marked.
- A dropout who was never issued a slip has no row in the record, so nothing accounts for the gap in the numbers. That includes someone who was added by mistake, since only Undo and **Drops out** can remove them.
- Namesakes whose capitals differ aren't numbered in the order they were added: "ann lee" comes before "Ann Lee".
- Searching the record for a number that has no row finds its digits in every date. Searching for "No. 45" finds nothing.
- Two withdrawn volunteers with one name can look alike in the record, but for their numbers. A slip that was withdrawn before there were numbers has none, unless its volunteer can be brought back.
- If another tab replaces the plan while **Mark anyway** is being asked, pressing it can mark people in the new plan.

**Editing**

- A time, a name or a phone that's still being typed is lost if the window changes between one pane and two, as when a tablet is turned.
- A new name can move its row off the table's page before the phone is typed.
- Pressing Enter twice on **Drops out** removes two people. Only a double click is guarded against.
- Arrowing through a handover's places counts as changing its place, so its tie changes even if you arrow back.

**Storage**

- Damage to a saved plan isn't noticed if what's left still reads as a plan.
- If only the record of issues is damaged, the page says so, but not that the numbers have gone back to the order of name. Marking a slip then replaces that record, and a copy is saved with an empty one.
- The browser's storage fills at about 1,200 volunteers. The page then says that it couldn't save, but shows the slips as issued until a reload. With 600, a keystroke takes about 2 seconds while Issue shows them all.

## The code

- **The rules** are the files in site/src that have no vars or views, and their lemmas are in site/src/proofs. plan.stet has the plan's types, and its parts are plan_edits.stet, plan_names.stet and plan_rules.stet, which says what its claims mean.
- **The page's state** is in site/src/state, where edits.stet has every edit that the page makes to the plan.
- **The views** are in app.stet and site/src/views.
- **The tests** are beside the code, and the steps that the page tests share are in page_helpers.tests.

The page uses Stet's look, panes, data tables, tabs, menus, combobox, dialogs, toasts, tooltips, shortcuts, uploads, icons and undo. These parts were left:

- extra/diff_view and extra/data_table for the slip itself, which is a fixed paper form whose flags have to print in its margin.
- extra/code_view, since the plan is edited in place, with no syntax to learn.
- The combobox for the shift that a handover is tied to, which is a plain select, as its place and **Slip for** are. It opens on the likeliest shift, and typing a post's name jumps to that post's shifts.
- The csv library for a pasted list, since it takes one separator and a list can mix three.
- extra/sortable, since handovers are ordered by their times and the rest stays as written.
