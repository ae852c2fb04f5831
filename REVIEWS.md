# Reviews

## 2027-01-08, of the page with numbered slips

I tried pasted lists, odd names and phones, namesakes, six browser languages, narrow screens and print, double clicks, Take back, four dropouts who all came back, and replacing a plan and opening it again. I also tried a file cut short, a damaged plan, a damaged record, full storage, and 60 to 1,200 volunteers. Layout, print and size were tried in Chromium, and the rest in page tests. No proved rule failed. I tried no printer and no other browser.

### Bugs, worst first

1. **If a pasted row's phone is empty, its notes become part of the name, and print on other people's slips.**
   - Input: in the sample, paste these spreadsheet rows, where → is a tab: `Ann Lee→07700 900123→diabetic`, `Ben Cole→→epileptic`, `Jo Tan→3 May 1984→07700 900130` and `Sue Pickering→→vegan`. Give Field Gate shift 1 to Ben.
   - Right: Ben is "Ben Cole", and Sue is already on the list. README.md says that columns after the phone are left out, as Ann's is.
   - Seen: "Added 4 volunteers", and no warning. Priya's slip says "Get Gate key from Ben Cole epileptic". "Sue Pickering vegan" gets a slip and a number of her own, beside Sue Pickering's. A phone cell that says "none" does the same, as in "Hal Ray none vegan".
2. **After a name in Arabic or Hebrew, a phone's halves are swapped.**
   - Input: in the sample, rename Tom Ashworth to `محمد علي`, or Gareth Bevan to `דוד כהן`, and look at Priya's slip.
   - Right: Tom's phone reads 07700 900101, as it was typed, since she has to dial it.
   - Seen: "900101 07700", and Gareth's as "900127 07700", on each line that names them. It shows in a picture of the printed slip, and not in the page's text.
3. **Namesakes whose capitals differ are numbered in the wrong order.**
   - Input: in a blank plan, add Ann Lee and then X. Rename X to `ann lee`.
   - Right: Ann Lee is No. 1. The ticket and README.md put whoever was added first ahead, and To sort out itself says "Two volunteers are called ann lee."
   - Seen: ann lee is No. 1, and Ann Lee is No. 2.
4. **On a narrow screen, a slip cuts off a long phone.**
   - Input: set Tom's phone to `+44 7700 900101, +44 20 7946 0001`, and look at Priya's slip 390 pixels wide.
   - Right: both numbers show. README.md says that a slip gives the phone of each person met, and that pasting keeps every long number.
   - Seen: the line runs out of its box, and stops at "+44 20 7946". The panel overflows sideways.
5. **A pasted date of birth with a month's name is split between the name and the phone.**
   - Input: paste `Jo Tan→3 May 1984→07700 900130`.
   - Right: her name is "Jo Tan". README.md counts such a column as a phone.
   - Seen: her name is "Jo Tan 3 May", and her phone is "1984, 07700 900130".
6. **Some characters that don't print still call for a reprint.**
   - Input: mark the sample as issued. Replace Tom's phone with the same number between the direction marks U+202A and U+202C, as a number copied from a contacts app can be.
   - Right: no replacements. SPEC.md reissues a slip only when its wording differs.
   - Seen: Margaret's and Priya's slips need replacing, with Was and New lines that read alike. Adding a line with only a soft hyphen to Everyone gives 60 replacements.

### For the owner to decide

README.md names or allows each of these. I tried them, and they could hurt.

- **A dropout before the first issue leaves a number that nothing accounts for, and may have no way back.** In the sample, drop Priya, give it all to Jo, reload, and mark all as issued. Stub 45 will never come in, and searching the record for 45 or Priya finds nothing. She has no Bring back button either, though README.md doesn't list her among those who lack one. A reserve who drops out fares the same, and is No. 61 if she's typed afresh. Drops out is also the only way, but for Undo, to remove someone who was added by mistake: add Abe to the issued sample and drop him, and the next newcomer is No. 62.
- **Two papers can have one number, if a slip is handed out before it's marked.** In the issued sample, add Zed and print his slip, No. 61. Add Abe, and print and mark his, which is also No. 61. The warning comes only when Zed's is marked.
- **A damaged record renumbers people.** With Ann, Ben, Cat and Dev issued as 1 to 4 and Abe as 5, cut the saved record short. Abe becomes No. 1 and the rest move up, all as Revision 1. The page says that the record can't be read, but not that the numbers have moved. Save a copy then writes an empty record.
- **Damage that still reads as a plan isn't reported.** `{"birds":[]}` opens as a blank plan, with every issued slip "No longer valid".
- **Storage fills at about 1,200 volunteers.** With twenty copies of the sample, marking a second issue says both "Every slip is up to date" and that the changes couldn't be saved. After a reload, all 1,200 need replacing again. With 600 it's saved, but a key typed in the event's name takes 2 seconds while Issue shows them all.
- **Nothing warns of a walk that can't be made.** Rosa can finish at the Start Line at 11:00, and start at mile 9 at 11:00.
- **A slip can say "Nobody relieves you" while a colleague stays on.** Give Jo Start Line shift 1 and a shift after it, and read Alan Frith's.
