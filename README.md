# Duty Slips

A web page, with no server, that turns one event plan into a printed slip for each volunteer, and keeps track of which slips need printing again. It opens on an invented charity walk with sixty volunteers. It's written in Stet, whose pages are experimental, and has been tried only in Chromium.

    stet run --watch    # serves it at http://127.0.0.1:8080, and needs Node 22.15 or later
    stet test           # some of the tests need Chromium
    stet prove
    stet release        # writes the site to site/dist

## Using it

The plan is on the left: posts and their shifts, the things that travel, and the volunteers. Click any words, time or name to change it. On the right:

- **Slip** shows any volunteer's slip as it will print. Press **Drops out** there when someone can't come.
- **Follow** traces each thing from hand to hand, and shows in red when nobody holds it.
- **To sort out** lists unfilled duties, stand-ins who are free for them, and warnings such as a person in two places.
- **Issue** has the stack to print. Print it, and press **Mark as issued**. From then on the stack has only the slips whose words changed, each stamped with its revision, with new lines flagged and old ones struck out.

Work is saved in the browser as you type. **File** saves or opens a copy, which includes the record of issues, or starts a blank plan.

## The rules, and what's proved

**Every handover is on both people's slips, with the same time and place.** It's proved that each handover gives both people a line with its time, its place, its thing and the other's name, and that no slip names a partner without such a handover (wording.stet). It's also proved that a thing never passes from one holder to another without a handover, and that whoever is chosen as a relief is on duty when the shift ends (handovers.stet). That every shift's end is announced, which arrival relieves whom, and a thing's first pick-up are only tested. So is the spelling of times and names.

**A slip needs reissuing exactly when its wording differs from the issued copy.** It's proved that the stack has just the slips that differ or were never issued, and that issuing a slip records the revision that's stamped on it. A replacement is proved to have the next revision and at least one flag. Without its struck lines it's today's wording, and without its new lines it's the issued one (register.stet, changes.stet). That no more lines are flagged than need be, and that spare spaces don't count as a change, are only tested.

**Removing a volunteer leaves their duties visible as unfilled.** It's proved that their shifts and handovers stay at the same times and places, unfilled, that nobody else's change, and that no duty ever belongs to someone who isn't in the plan (plan.stet). Every unfilled duty is proved to be in the list to sort out (checks.stet).

**A dropout changes only the slips that named them.** Those say "nobody yet (unfilled)" in place of the name and phone, and no other line comes, goes or changes its words. Within the limit below, it's proved that a dropout changes no relief at a post, except that those they were to give become unfilled (handovers.stet). That whole slips keep the rule, things and all, is only tested, on generated plans. There is one limit. A dropout is remembered by name, so two dropouts with the very same name count as one person, and if one's shift runs on into the other's at a post, its reliefs may be paired afresh.

**Read from the top, a slip never has someone give or leave a thing that they don't yet hold.** A thing's lines come in the order that Follow shows, however often it changes hands in a minute. The order of a slip's lines is only tested, on generated plans.

It's proved too that the File menu replaces a plan and its record only after a yes. What the page draws and prints, Undo, saving, the warnings and the ranking of stand-ins are only tested.

## Decisions

- An event fits in one day. Walking time between posts isn't checked.
- A thing's holder keeps it until its next handover, so each time and place is written once.
- Reliefs are worked out from the shifts. Someone who starts at your post just as you finish relieves you, or else someone who came during your shift and stays longer. Several people are paired in the order they're written. Someone who stays on for another shift is left out of that pairing, even after they drop out. Other unfilled shifts each count as a different person's.
- Within a minute, a slip has you part with things, finish, take over, start, and then get things. But if you get a thing and part with it in that minute, the line for getting it stands directly before the one for parting with it. The stub has you report to the place of your first line.
- A volunteer with no duties is in reserve, and gets a slip that says so. A slip gives the phone number of each person its volunteer meets.
- Undo covers the plan, for up to 200 steps, until a reload or an edit in another tab. It never un-issues a slip, since the paper is still in someone's hand. A mistaken issue has its own **Take back** button, until a reload.
- The page can't tell whether the printer worked, so marking is a separate step. It warns if a slip has changed since it was last sent to print.

## The code

The rules are the files in site/src that have no vars or views. The page's state is in site/src/state, and its views are in app.stet and site/src/views.

It uses Stet's look, panes, data tables, tabs, menus, combobox, dialogs, toasts, tooltips, shortcuts, uploads, icons and undo. These parts were left:

- extra/diff_view and extra/data_table for the slip itself, which is a fixed paper form whose flags have to print in its margin.
- extra/code_view, since the plan is edited in place, with no syntax to learn.
- extra/sortable, since handovers are ordered by their times and the rest stays as written.
