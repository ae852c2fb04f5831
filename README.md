# Duty Slips

A web page, with no server, that turns one event plan into a printed slip for each volunteer, and keeps track of which slips need printing again. It opens on an invented charity walk with sixty volunteers. It's written in Stet, whose pages are experimental, and has been tried only in Chromium.

    stet run --watch    # serves it at http://127.0.0.1:8080, and needs Node 22.15 or later
    stet test           # some of the tests need Chromium
    stet prove
    stet release        # writes the site to site/dist

## Using it

The plan is on the left: posts and their shifts, the things that travel, and the volunteers. Click any words, time or name to change it. On the right:

- **Slip** shows any volunteer's slip as it will print. Press **Drops out** there when someone can't come.
- **Follow** traces each thing from hand to hand, and shows in red when nobody holds it.
- **To sort out** lists unfilled duties, stand-ins who are free for them, and warnings such as a person in two places, or two volunteers, posts or things with one name.
- **Issue** has the stack to print. Print it, and press **Mark as issued**. From then on the stack has only the slips whose words changed, each stamped with its revision, with new lines flagged and old ones struck out.

If a dropout can come after all, press **Bring back**, either where To sort out says that they dropped out or on their Withdrawn row in Issue's record. They return with their name, their phone and those of their duties that have stayed unfilled, and their slip is compared with the copy that they hold. Typing their name afresh adds a new person. There's no button for someone who was never issued a slip and has no unfilled duty left, who dropped out before plans remembered their dropouts, or whose adding was undone.

Type a time as 9:30, 9.30, 930, 1415 or 2pm. In every time field, an hour from 1 to 5 with no leading zero and no "am" is the afternoon, so 1:30 is 13:30. For the night, type 01:30 or 1:30am. Times that are already saved stay as they are.

Work is saved in the browser. **File** saves or opens a copy, which includes the record of issues, what had been sent to print and the dropouts' names and phones, or starts a blank plan. If the browser's saved plan can't be read, the page says so and shows no plan and no slips, until you replace it from **File**.

A copy can't know of later prints. Once it's opened, in any browser, marking compares the slips with what had been sent to print when it was saved, so save a new copy after you print. If it was saved before any print, or before copies remembered prints, marking asks nothing until something is printed.

### Adding volunteers

Type or paste one to a line. Tabs, commas and semicolons separate the columns, and a cell that a spreadsheet put in quotes is one column, even over several lines.

- **The name** is the first column, up to any long number, which is one of four digits or more. If that column is a single word, any words that start the next column are the surname. A dash, a colon or a like mark after the name isn't part of it, but a hyphen inside it is. Row numbers of up to three digits and email addresses may come before the name. So may an empty column, but only on a line that has a phone.
- **A phone** is a number of seven digits or more that isn't written as a date. It keeps its punctuation and an extension such as "ext 4" or "x4", and no other words. All of a line's phones are kept.
- **Everything else is left out,** email addresses included. The message says how many were added without a phone.

A line stays in the box if it has no name before its first long number, or has a new phone for a name that's already listed. None of this applies to what's already in the plan, or is typed in its table.

Columns can be ambiguous, so look over the table before you print. These are the rule's limits, with → for a tab:

- A note can't be told from a name where a name could be. `Eve→vegan` is Eve vegan, `Ann Lee diabetic 07700 900123` is Ann Lee diabetic, and a row of headings becomes a volunteer.
- A surname is lost if the first column has two words, so `Mary Jo→Smith` is Mary Jo.
- Any other number of seven digits or more is taken for a phone, and prints on other people's slips. That includes an NHS number, a next of kin's phone, `2019-2024` and a date written as `19840503`.
- A date is a day, a month and a year, in the usual orders. Unless it has slashes, its year has to be written in full, from 1900 to 2099. A phone that's written just like one, such as `20 12 1984`, is left out, and so is one of six digits or fewer.
- In a phone's own column, a number with only spaces or a phone's punctuation between them is read as part of it. So `07700 900123 2 children` gives 07700 900123 2, and `07700 900123 03-05-84` is kept whole.
- An extension has to be in its phone's column, so one that follows a comma is left out.

### Numbers

Every slip has a number, as in "No. 45", at its top and on its stub. Issue's record has it too, and can be sorted by it. Searching there for a number that has a row shows that row and any name that has it, and not the rows that only have those digits in a date, a revision or a longer number.

- The numbers go 1, 2, 3 in order of name, reserves included. Of two whose names are written exactly alike, whoever was added first comes first. A blank plan starts again from 1.
- **Marking a slip as issued fixes its number,** since it's now on paper. It stays through a change of name and every replacement, and is never given to anyone else, even once the slip is withdrawn. Only **Take back** frees it.
- Those who haven't been issued a slip have the lowest numbers that are left, in order of name, so theirs can move when someone is added or renamed. A newcomer to sixty issued slips is No. 61, whatever their name. The stack still prints in order of name.
- Dropping out and coming back move no number, issued or not. A dropout who was never issued a slip keeps their turn by name, and has no row in the record, so the first print has a gap in its numbers. A stand-in keeps their own number.
- A slip that was issued before there were numbers is reissued, with its number flagged as new, since its stub has none to tick off. An older plan with nothing issued just gets its numbers.

### Things that go with a shift

The button under a handover ties it to any one shift, changes its tie or unties it. It shows the shift and the way, and the shift's row names the things that are tied to it. New handovers start untied, and untying leaves the time, place and holder as they are.

| Way | Time and place | Who gets it | If you change its time or place | If you change who gets it |
|-|-|-|-|-|
| As it starts | the shift's start | whoever has the shift | it becomes holder only | it's untied |
| Holder only | its own | whoever has the shift | it stays tied | it's untied |
| As it ends | the shift's end | your choice, or it's left there | it's untied | it stays tied |

When a shift changes, its tied handovers follow, in the same step for Undo. That includes a dropout, a stand-in and Bring back. If a shift's new time changes the order of a thing's handovers, a message says so. Removing a shift, or its post, unties its handovers. They keep their time and place, and those that went to its holder become unfilled, and are no dropout's. To be free for a shift, someone has to be free wherever its holder would get, have or pass on a thing because of it.

Older plans open with nothing tied. **Tie handovers to shifts** gives each untied handover the first of these that fits, as it has done in the sample:

1. As it starts, if its holder has exactly one shift that starts at that time and place.
2. Holder only, if its holder has exactly one shift all day.
3. As it ends, if whoever had the thing before has exactly one shift that ends at that time and place.

A dropout counts as a person there, but a duty that's simply unfilled is nobody's.

## The rules, and what's proved

The proofs are about the plan, the record of issues and the words that are worked out for each slip. Every rule below shares these gaps, which are only tested:

- **What the page draws and prints.** A slip can have the right words and still show them wrongly. Limits has such cases.
- **How typed words reach a slip:** reading a pasted list or a typed time, tidying spaces and accents, and spelling out times and names. The proofs take these as right.
- **The page's own work:** that each button calls the right rule, saving, Undo, Take back, the warnings, who's free for a duty, and any edit that isn't named below.

The proofs also say nothing of a step that crashes or never ends.

### What a slip says

**Every handover is on both people's slips, with the same time and place.** It's proved that each of them gets a line with the time, the place, the thing, and the other's name and phone, and that no slip has such a line without a handover. A handover's own words, such as "Give" or "Relieved by", are only tested (wording.stet).

**The handovers are the end of each shift and each stop of a thing, and nothing more.** There's none where someone stays on at their post, or a thing that was left lying isn't picked up. Reliefs are paired as Decisions says, and a relief is always on duty when the shift ends. All of that is proved (handovers.stet).

**Wherever Follow shows a thing in someone's hands at a stop, their slip has a line about that thing at that time.** That's proved. So is that someone who just keeps a thing at a stop is told the place, unless they also get or part with it in that minute. That the line reads "Have Bag with you here" and comes last in its minute is only tested (wording.stet, handovers.stet).

**A slip has its volunteer's duties, and nobody else's.** Besides its number and its handovers, it's proved to have these lines and no others (wording.stet, wording_rules.stet, numbering.stet):

- their name, the event and its date
- each of their shifts, with its times and instructions
- directions to each place in their day
- the notes for each thing that they carry, and a line to sign for it
- the briefing, the contact and where to report

That the lines outside "Your day" come once each, and in order, is only tested.

**Read from the top, a slip never has someone give or leave a thing that they don't yet hold.** That's proved. So is that the day is in order of time, that a thing's lines follow its route, and that the stub gives the time and place of the first line. A thing that's got and passed on in one minute is proved to have those two lines together. The rest of the order within a minute is only tested (wording.stet).

**A volunteer's phone reads on a slip as it does in the plan, whatever name is beside it.** It's after the name and from left to right, even if the name is in Arabic or Hebrew. That's only tested.

**Follow shows where nobody holds a thing.** A thing's route is proved to have each of its stops once, in order of time and then as written. A stretch is proved to be a gap exactly when its duty is unfilled, or the thing is left lying until a later stop (custody.stet).

### Reissuing

**A slip needs reissuing exactly when its wording differs from the issued copy.** It's proved that the slips to print are just those that differ or were never issued, and that issuing one records its words, its revision, the time and the copy that it replaced (register.stet). That spare spaces, invisible hints at a line break among other words, and the two ways to encode an accent don't count as a change is only tested. Other invisible characters do count.

**A replacement shows what changed.** It's proved to have the next revision and at least one flag. Without its struck lines it's today's wording, and without its new lines it's the issued one. It's proved too that a first issue has no flags, and that a slip that's printed again after it's issued has the same stamp and flags (register.stet, changes.stet). That no more lines are flagged than need be is only tested, and holds for up to 500 changed lines on a slip.

### Numbers on slips

**No two volunteers have the same number.** It's proved that the numbers all differ, whatever the record holds. That's about the numbers as they stand now: a slip that's printed but not yet marked as issued can lose its number to a newcomer, and then two papers have it (numbering.stet).

**An issued slip keeps its number, even once it's withdrawn.** That's proved, as is that marking a slip as issued changes nobody's number. Both rely on a sound record. If a damaged one has a number twice, only one of those slips keeps it (numbering.stet, proofs/numbering.stet).

**Everyone else has the lowest number that's left, in order of name.** It's proved that they get those numbers in the order they're listed. Sorting that list, by name and then by who was added first, is only tested.

**Dropping out, coming back, untying and Tie handovers to shifts move no number.** Numbers go only by the record and the plan's names, and each of these is proved to leave the names as they were (proofs/numbering.stet). That the names sort the same way each time is only tested. Where a proof below says that a slip stays the same, it covers all but the number, which rests on this.

**A slip, its stub and its row in the record show the same number.** It's proved only that a slip's wording starts with its volunteer's number, and that the record keeps it when it's issued (numbering.stet). That the top, the stub and the row each show it is only tested, as are sorting and searching by it.

### Dropouts and removals

**Removing a volunteer leaves their duties visible as unfilled.** It's proved that their shifts and handovers stay at the same times and places, unfilled, that nobody else's change, and that no duty is ever filled by someone who isn't in the plan (plan.stet). To sort out is proved to list each unfilled duty once, under the name of whoever left it, and no filled one. The words that describe each duty there are only tested (checks.stet).

**Two dropouts' duties are never mixed.** Each one's are proved to be left under a name of their own, so a second Ann's go under "Ann (2)". A stand-in who's given all of a dropout's duties is proved to get just those under that name (plan.stet).

**A dropout changes only the slips that named them.** It's proved that any other slip stays the same, word for word. On those that named them, their name and phone become "nobody yet (unfilled)", and no other words change. That proof leaves the order of those slips' lines open, since lines that differ only in a name are sorted by it (proofs/dropout_slips.stet).

**Dropping someone out and bringing them straight back leaves every slip word for word as it was.** That's proved (proofs/coming_back.stet).

**Bringing someone back never takes anyone else's duty, even another dropout's.** It's proved that they return with their name and phone, and fill just the duties that are still theirs. That a duty stops being theirs for good once it's given to another is only tested (plan.stet).

**Removing a post or a thing loses no duty but its own.** That's proved (plan.stet).

### Ties

**A tied handover always agrees with its shift.** That's proved of every plan that an edit or Undo can make. So are these (plan.stet):

- Changing a shift keeps every tie. It changes only that shift's handovers, and only in what they take from it.
- A dropout, Bring back and giving all of a dropout's duties to one stand-in keep every tie.
- Tying changes only what the chosen way takes from the shift.
- Editing a tied handover keeps, changes or drops its tie as the table above says. That includes giving just that handover to a stand-in.

**No edit to a shift loses a handover, and no edit to a handover changes a shift.** Both are proved. So is that removing a shift or its post unties just its handovers, keeps their times and places, and leaves unfilled just those that went to its holder (plan.stet).

**Untying, or pressing Tie handovers to shifts, never causes a reprint.** It's proved that they change nothing but ties, that ties make no difference to any slip, and that the button leaves existing ties alone (plan.stet, tying.stet, proofs/ties.stet).

Only tested are which ties the button chooses, the message about order, and that after any run of edits the slips, Follow and the unfilled duties are as if it were all typed by hand.

### Pasting

**Pasting adds only names and phones,** by the rule in Adding volunteers. That's only tested, on generated sheets of names, phones and notes. It's proved that pasting changes nobody's name or phone who's already in the plan (sign_ups.stet).

### Saved work

**A saved plan that can't be read, and its record, are never overwritten without your yes.** It's proved that the File menu replaces a plan and its record only after a yes (app.stet). That nothing else writes to them while the plan can't be read is only tested.

**Saving a copy and opening it straight away never changes whether marking warns.** That's only tested.

A saved plan or a copy is checked each time it's read. It's refused if a duty names someone who isn't in it, or a tied handover disagrees with its shift.

## Decisions

- An event fits in one day.
- A thing's holder keeps it until its next handover, so each time and place is written once. A stop that gets no line, because its holder gets or parts with the thing in that minute, gets no directions either, but is warned of if it's somewhere else.
- Reliefs are worked out from the shifts. Someone who starts at your post just as you finish relieves you, or else someone who came during your shift and stays longer. Several people are paired in the order they're written. Someone who stays on for another shift at a post is left out of that pairing, even after they drop out, so they aren't a relief: they were there already. Other unfilled shifts each count as a different person's.
- When a shift is removed, the handovers that "went to its holder" are those tied as it starts or holder only. One that was tied as it ends keeps whoever you chose, even if they had that shift too.
- A post still can't be removed while a thing changes hands there, tied or not, since that handover would have no place.
- Tying a handover to a dropout's shift, as it starts or holder only, makes it that dropout's.
- For **Tie handovers to shifts**, nobody had a thing before if it was left lying at its previous handover.
- Within a minute, a slip has you part with things, finish, take over, start, get things, and then have with you those that you're keeping. But if you get a thing and part with it in that minute, the line for getting it stands directly before the one for parting with it. The stub has you report to the place of your first line.
- A volunteer with no duties is in reserve, and gets a slip that says so. A slip gives the phone number of each person its volunteer meets.
- A second dropout called Ann is listed as "Ann (2)" if any of the first's duties are still unfilled. She comes back as Ann.
- Words are saved as you type them, but a time or a volunteer's name or phone isn't saved until you press Enter or leave its field, and can be lost before then. Saving each key would put half a time in the plan, and move a name's row as it's typed.
- Undo covers the plan, for up to 200 steps, until a reload or an edit in another tab. It never un-issues a slip, since the paper is still in someone's hand. A mistaken issue has its own **Take back** button, until a reload.
- The page can't tell whether the printer worked, so marking is a separate step. Once any of a plan's slips has been sent to print, marking warns of each one that hasn't been sent with the words, the number and the revision that it has now.

## Limits

These are known, and not yet mended.

**Slips**

- A slip that's longer than a sheet gets no warning, and its stub can be split between two sheets.
- On a narrow screen, a slip cuts off a long phone.
- A phone that's typed in Instructions or **Any trouble** straight after an Arabic or Hebrew name has its halves swapped, there and on the slip. An English word between them, as in "on 07700 900100", keeps it in order.
- Some characters that don't print still call for a reprint, such as the direction marks around a phone from a contacts app, or a line that has only a soft hyphen.
- Walking time isn't checked, so someone can finish at one post and start miles away in the same minute.
- A slip can say "Nobody relieves you" while a colleague stays on at that post.

**Numbers and the record**

- A slip that's handed out before it's marked can lose its number to a newcomer. Two papers then have that number, and the warning comes only when the first is marked.
- A dropout who was never issued a slip has no row in the record, so nothing accounts for the gap in the numbers. That includes someone who was added by mistake, since only Undo and **Drops out** can remove them.
- Namesakes whose capitals differ aren't numbered in the order they were added: "ann lee" comes before "Ann Lee".
- Searching the record for a number that has no row finds its digits in every date. Searching for "No. 45" finds nothing.
- Two withdrawn volunteers with one name can look alike in the record, but for their numbers. A slip that was withdrawn before there were numbers has none, unless its volunteer can be brought back.
- If another tab replaces the plan while **Mark anyway** is being asked, pressing it can mark people in the new plan.

**Editing**

- A time, a name or a phone that's still being typed is lost if the window changes between one pane and two, as when a tablet is turned.
- A new name can move its row off the table's page before the phone is typed.
- Pressing Enter twice on **Drops out** removes two people. Only a double click is guarded against.
- Arrowing through a handover's places counts as changing its place, so its tie changes even if you arrow back.

**Storage**

- Damage to a saved plan isn't noticed if what's left still reads as a plan.
- If only the record of issues is damaged, the page says so, but not that the numbers have gone back to the order of name. Marking a slip then replaces that record, and a copy is saved with an empty one.
- The browser's storage fills at about 1,200 volunteers. The page then says that it couldn't save, but shows the slips as issued until a reload. With 600, a keystroke takes about 2 seconds while Issue shows them all.

## The code

The rules are the files in site/src that have no vars or views, and their lemmas are in site/src/proofs. The page's state is in site/src/state, and its views are in app.stet and site/src/views.

It uses Stet's look, panes, data tables, tabs, menus, combobox, dialogs, toasts, tooltips, shortcuts, uploads, icons and undo. These parts were left:

- extra/diff_view and extra/data_table for the slip itself, which is a fixed paper form whose flags have to print in its margin.
- extra/code_view, since the plan is edited in place, with no syntax to learn.
- The combobox for the shift that a handover is tied to, which is a plain select, as its place and **Slip for** are. It opens on the likeliest shift, and typing a post's name jumps to that post's shifts.
- The csv library for a pasted list, since it takes one separator and a list can mix three.
- extra/sortable, since handovers are ordered by their times and the rest stays as written.
