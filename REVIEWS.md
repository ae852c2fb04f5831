# Reviews

## 2027-01-08, of the page with numbered slips

I tried pasted lists, odd names and phones, namesakes, six browser languages, narrow screens and print, double clicks, Take back, four dropouts who all came back, and replacing a plan and opening it again. I also tried a file cut short, a damaged plan, a damaged record, full storage, and 60 to 1,200 volunteers. Layout, print and size were tried in Chromium, and the rest in page tests. No proved rule failed. I tried no printer and no other browser.

### Bugs, worst first

1. **If a pasted row's phone is empty, its notes become part of the name, and print on other people's slips.**
   - Input: in the sample, paste these spreadsheet rows, where → is a tab: `Ann Lee→07700 900123→diabetic`, `Ben Cole→→epileptic`, `Jo Tan→3 May 1984→07700 900130` and `Sue Pickering→→vegan`. Give Field Gate shift 1 to Ben.
   - Right: Ben is "Ben Cole", and Sue is already on the list. README.md says that columns after the phone are left out, as Ann's is.
   - Seen: "Added 4 volunteers", and no warning. Priya's slip says "Get Gate key from Ben Cole epileptic". "Sue Pickering vegan" gets a slip and a number of her own, beside Sue Pickering's. A phone cell that says "none" does the same, as in "Hal Ray none vegan".
2. **After a name in Arabic or Hebrew, a phone's halves are swapped.**
   - Input: in the sample, rename Tom Ashworth to `محمد علي`, or Gareth Bevan to `דוד כהן`, and look at Priya's slip.
   - Right: Tom's phone reads 07700 900101, as it was typed, since she has to dial it.
   - Seen: "900101 07700", and Gareth's as "900127 07700", on each line that names them. It shows in a picture of the printed slip, and not in the page's text.
3. **Namesakes whose capitals differ are numbered in the wrong order.**
   - Input: in a blank plan, add Ann Lee and then X. Rename X to `ann lee`.
   - Right: Ann Lee is No. 1. The ticket and README.md put whoever was added first ahead, and To sort out itself says "Two volunteers are called ann lee."
   - Seen: ann lee is No. 1, and Ann Lee is No. 2.
4. **On a narrow screen, a slip cuts off a long phone.**
   - Input: set Tom's phone to `+44 7700 900101, +44 20 7946 0001`, and look at Priya's slip 390 pixels wide.
   - Right: both numbers show. README.md says that a slip gives the phone of each person met, and that pasting keeps every long number.
   - Seen: the line runs out of its box, and stops at "+44 20 7946". The panel overflows sideways.
5. **A pasted date of birth with a month's name is split between the name and the phone.**
   - Input: paste `Jo Tan→3 May 1984→07700 900130`.
   - Right: her name is "Jo Tan". README.md counts such a column as a phone.
   - Seen: her name is "Jo Tan 3 May", and her phone is "1984, 07700 900130".
6. **Some characters that don't print still call for a reprint.**
   - Input: mark the sample as issued. Replace Tom's phone with the same number between the direction marks U+202A and U+202C, as a number copied from a contacts app can be.
   - Right: no replacements. SPEC.md reissues a slip only when its wording differs.
   - Seen: Margaret's and Priya's slips need replacing, with Was and New lines that read alike. Adding a line with only a soft hyphen to Everyone gives 60 replacements.

### For the owner to decide

README.md names or allows each of these. I tried them, and they could hurt.

- **A dropout before the first issue leaves a number that nothing accounts for, and may have no way back.** In the sample, drop Priya, give it all to Jo, reload, and mark all as issued. Stub 45 will never come in, and searching the record for 45 or Priya finds nothing. She has no Bring back button either, though README.md doesn't list her among those who lack one. A reserve who drops out fares the same, and is No. 61 if she's typed afresh. Drops out is also the only way, but for Undo, to remove someone who was added by mistake: add Abe to the issued sample and drop him, and the next newcomer is No. 62.
- **Two papers can have one number, if a slip is handed out before it's marked.** In the issued sample, add Zed and print his slip, No. 61. Add Abe, and print and mark his, which is also No. 61. The warning comes only when Zed's is marked.
- **A damaged record renumbers people.** With Ann, Ben, Cat and Dev issued as 1 to 4 and Abe as 5, cut the saved record short. Abe becomes No. 1 and the rest move up, all as Revision 1. The page says that the record can't be read, but not that the numbers have moved. Save a copy then writes an empty record.
- **Damage that still reads as a plan isn't reported.** `{"birds":[]}` opens as a blank plan, with every issued slip "No longer valid".
- **Storage fills at about 1,200 volunteers.** With twenty copies of the sample, marking a second issue says both "Every slip is up to date" and that the changes couldn't be saved. After a reload, all 1,200 need replacing again. With 600 it's saved, but a key typed in the event's name takes 2 seconds while Issue shows them all.
- **Nothing warns of a walk that can't be made.** Rosa can finish at the Start Line at 11:00, and start at mile 9 at 11:00.
- **A slip can say "Nobody relieves you" while a colleague stays on.** Give Jo Start Line shift 1 and a shift after it, and read Alan Frith's.

## 2027-01-08, a second look at the same page

I drove the released site in Chromium with mouse and key events, and looked where the review above didn't: Tab, Enter and Ctrl+Z in fields, double clicks on Remove and on a stand-in, a tab that was frozen or left and gone back to, a question left open while another tab replaces the plan, turning a tablet, saving and reopening a copy, slips longer than a sheet of A4, and other shapes of pasted list.

I also made 450 random edits of shifts, handovers, ties, dropouts and issues. After each, the drawn slips had every handover on both sides, the numbers were distinct and stayed as issued, and the stack was just the slips that differed. Undo, Redo and a reload gave the same slips back. No proved rule failed. I tried no printer, no touch screen and no other browser.

### Bugs, worst first

1. **Once a saved copy is opened, marking no longer warns of slips that changed since they were printed.**
   - Input: print the sample's 60 slips, save a copy, and open that copy in the same browser. Start Field Gate shift 2 at 09:30, and press Mark as issued.
   - Right: a warning about Priya's and Tom's slips. README.md promises one "once any of a plan's slips has been sent to print".
   - Seen: no question, and "Every slip is up to date". Their papers say that the key changes hands at 10:00 and the record says 09:30, so neither gets a replacement.
2. **A spreadsheet's note that has a line break becomes a volunteer.**
   - Input: paste one row, as a spreadsheet copies it, where → is a tab and ⏎ a line break in the cell: `Di Orr→07700 900127→"asthma⏎carries an inhaler"`.
   - Right: just Di is added. README.md says that columns after the phone are left out.
   - Seen: Di is added, and so is a reserve called `carries an inhaler"`, with a slip and a number. There's no warning.
3. **A dash or a colon before the phone stays in the name, so someone who's listed is added again.**
   - Input: in the sample, paste `Sue Pickering - 07700 900868` and `Ann Lee: 07700 900123`. Give Field Gate shift 3 to Ann.
   - Right: Sue is already on the list, with that very phone, and Ann is "Ann Lee". Each line is a name and then a phone, as README.md asks.
   - Seen: "Sue Pickering -" gets a slip and a number beside Sue Pickering's, and To sort out doesn't call them namesakes. Priya's slip says "Relieved by Ann Lee: 07700 900123".
4. **A pasted phone in full-width or Arabic digits is thrown away.**
   - Input: paste `山田花子→０９０１２３４５６７８` and `علي حسن→٠٧٧٠٠٩٠٠١٢٣`.
   - Right: each has their phone, or the line stays in the box. README.md counts every column with a long number as a phone.
   - Seen: both are added with no phone, the box is emptied, and nothing says so. Given Field Gate shift 1, 山田花子 is on Priya's slip with no number to ring.
5. **A stub can be printed across two sheets.**
   - Input: in the sample, give Everyone 18 paragraphs, each like "Rule 1: keep to the marked path and tell the marshal about anything that you see on the way." Print the stack on A4.
   - Right: a stub is in one piece, since it's to be signed, torn off and handed in.
   - Seen: Alice Thornton's number and name end one sheet. "Report to", "Will carry Cash tin" and the rest of the box to sign are on the next, with no name or number. Aisha Rahman's stub is on a different sheet from its tear line. The stack takes 77 sheets, and nothing warns that a slip has outgrown one.
6. **Mark anyway can mark people in a different plan.**
   - Input: print the sample, start Start Line shift 1 at 09:00, press Mark as issued, and leave its question open. In another tab, start a blank plan and add Ann, Ben, Cat and Dev. Go back, and press Mark anyway.
   - Right: none of those four is marked, since the question was about the sample's slips.
   - Seen: "Marked 60 slips as issued". Ben and Dev, who have no paper, are "Up to date" and leave the stack.
7. **Turning a tablet loses a phone or a time that's being typed.**
   - Input: 1024 pixels wide, type a new phone for Alan Frith. Before pressing Enter, turn to 768 wide, and open Plan.
   - Right: the new phone is saved or still in its field. README.md says that it waits until Enter or until the field is left.
   - Seen: his old phone is back, and nothing says so. A shift's start does the same when the window is narrowed.
8. **Searching the record for a number that has no row finds it in every date.**
   - Input: in the sample, drop Josh Underhill, No. 27. Mark all as issued, in 2027, and search the record for 27.
   - Right: no rows. README.md says that a search for a number doesn't show rows that only have those digits in a date.
   - Seen: a full page of rows, from Aisha Rahman, No. 1, on.

### For the owner to decide

I tried each of these. They may be meant, but they could hurt.

- **Private columns print on other people's slips, if they have four digits.** README.md counts every such column as a phone. Paste `Gus Hay→07700 900130→03/05/1984→heart op 2024 no lifting`, and give him Field Gate shift 1. Priya's slip says "Get Gate key from Gus Hay 07700 900130, 03/05/1984, 2024 no lifting".
- **"1:30" is taken as half past one at night.** Type it as the start of Station Road shift 4, which was 13:15–15:30. Ian Tuckett's slip has him on duty from 01:30, and To sort out has no warning.
- **Pressing Enter twice on Drops out removes two people.** On Jo Whitlock's slip, the second press drops Aisha Rahman. A message names each, but only a double click is guarded against.
- **Arrowing through a handover's places changes its tie.** On Gate key handover 3, press Down and then Up. The place is as it was, but the tie is now holder only, so the key stays at 10:00 when Priya's shift moves to 09:30.
- **A new name can take its row away before the phone is typed.** Rename Alan Frith to Zack Frith, press Tab and type a phone. His row has left the table's page, and the keys go nowhere.
- **Searching the record for "No. 45", as the stub has it, finds nothing.** Only "45" does.
