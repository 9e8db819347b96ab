# Reviews

## 2027-01-08, at 5dcac70

All of this was seen in the built site, in Chromium. Points are (east, north), in feet.

### What was tried

- **390 random jobs,** against a model written for this review. They used both ways of choosing positions, and had rigging changes, ties, lines, charts that dip, very heavy loads and sites at the plan's edge. Leaving out 20 that came within 0.25 ft of a clearance, the positions, shares and setups all agreed. On 92 of the jobs, Try it gave the suggestion's figures.
- **Entries:** odd figures, names and pasted charts, the ends of the rigging's range, and a typed figure that's left by a click, a drag, a print, a reload or a close.
- **Keeping work:** two tabs, replacing a job and undoing that, keys pressed in dialogs, and files that are old, cut short, doubled or edited by hand.
- **Printing,** with long names and with up to 260 lifts on a sheet.
- **The search** on long bridges, for its time, and against a copy that's allowed more steps.

No lift was found to pass that should fail.

### Bugs, worst first

**1. Download leaves out a line that has just been traced, with no warning.**

- **Input:** in the example, choose Overhead line, and click once at about (-141, -28) and once at (133, -28). Press Download. Then choose New, an empty site, and Replace. Reload, and open the file.
- **Right answer:** the file has the line, so no girder can be set, or else the page says that the line was left out. README.md says that a tracing with enough corners joins the job unless it's canceled, and a print, a reload or New does add it.
- **What it did:** the file has no such line, and opens with "11 of 12 girders set". The line itself went with the job that was replaced, although that job had been downloaded first, as the Replace question advises.

**2. With overhead lines, the search on a large job takes minutes, and renaming the job makes it start again.**

- **Input:** an empty site with the example's crane, and a chart of 900,000, 480,000, 220,000, 130,000 and 84,000 lb at 20, 50, 100, 150 and 200 ft. Ten spans are centered at (0, 0), (120, 0) and so on to (1080, 0), azimuth 90. Each has 8 girders, 9 ft apart, 118 ft long, 3.5 ft wide and 60,000 lb. Each has a truck at its own east, azimuth 90, at north -90 and 90 by turns. Two lines, with a clearance of 20 ft, run along north 135 and -135, with a pole every 100 ft from east -250 to 1350. Wait for the suggestion, and then change the job's name.
- **Right answer:** README.md gives "up to 40 s" for a job of this size, and without the lines this one takes 15 s. The job's name can't change the suggestion, so that should need no wait.
- **What it did:** it took 102 s. After the new name, the suggestion and the green ground vanished, and the same suggestion came back 102 s later. With the lines at north 1,000 and -1,000, where no lift comes near them, it still took 62 s. A similar job with three lines took 195 s, with another search running beside it.

**3. A span that runs past the plan's edge is accepted.** This does little harm.

- **Input:** in the example, add a span of 40,000 lb girders at east 9,990, with the form's other figures as they are.
- **Right answer:** it's refused. README.md says that a span that would run past the edge is, and these 80 ft girders end at east 10,030.
- **What it did:** it added all four.

### For the owner to decide

README.md allows each of these, but each could mislead someone.

1. **Should the page say when the search has reached its limit on steps?** An ordinary job reaches it, and is then told of one position too many. Take the example's crane, and ten spans centered at (0, 0), (101, 0) and so on, azimuth 90. Each has 8 girders, 9 ft apart, 100 ft long, 3.5 ft wide and 48,000 lb, and a truck as in bug 2. There are no hazards or positions. The page says "8 positions might do", in 16 setups, with no note such as a coarse search gets. Seven set all 80, in 13 setups and at the same 79.5%: (38, -50), (164, 50), (334, -52), (468, 50), (644, -50), (756, 50) and (876, -52). All are on the search's own grid.
2. **Should the reasons say that an unliftable girder is tied?** In the example, tie G1 to D. The summary prints "Unliftable: G1", with "From D, off T2: A reach of 194.5 ft is beyond the chart." No sheet mentions the tie, so its reader can't tell that A would set G1 at 45.8%.
3. **Should a girder that lands in line with the boom be tried turning both ways?** As it is, a site and its mirror image can get different answers. Take the example's crane at (0, 0), and its G1 alone, at (0, 65), azimuth 0. The truck is at (60, 25), azimuth 45, and a line with 20 ft of clearance runs from (-23, 40) to (-23, 200). G1 is unliftable, for the line. Mirrored east to west, it's "OK" at 55.7%. It's also "OK" unmirrored, with the crane at (-0.1, 0).

## 2027-01-08, a second look, at 81eaf2a

This looked where the review above didn't, and the code hasn't changed since. All of it was seen in the built site, in Chromium. Touch and the clock were emulated, and the browser's Print was its print to PDF.

### What was tried

- **Touch,** at a tablet's size and a phone's: taps and drags, with and without a figure half entered.
- **2,640 random clicks, taps, drags and keys.** Nothing crashed, the list always had each saved girder once, and every job outlasted a reload.
- **The keyboard:** Undo and Redo inside fields, Escape in a menu while tracing, and Delete or Undo in the middle of a move under In order.
- **The browser:** storage that's full or blocked, which the page reports, Back after another tab's edit, a German locale, dark mode and a short window.
- **Printing** on legal and 11 by 17 paper, and with a dialog, a toast or a notice on show. Also the drawings of a long bridge and of a swing the long way round.
- **Size:** a chart of 300 rows, a line of 300 poles, and the search on ten 80-girder jobs with no lines, among them curved, diagonal and wide ones. The slowest took 17 s. A nudge with 80 girders and two lines took 0.5 s.

The lifts weren't compared with a model again.

### Bugs, worst first

**1. On a touch screen, a typed figure is thrown away by a tap on the plan, with no warning.**

- **Input:** in the example, by touch, tap G1 in the list, tap Weight, and type 148000. Without pressing Enter, tap empty ground on the plan. Then tap Sheets.
- **Right answer:** G1 weighs 148,000 lb and is unliftable, so 10 of 12 are set. The same steps with a mouse give that, and so does a tap on Close or Sheets in place of the plan.
- **What it did:** the fields closed, and nothing was said or left to undo. A's sheet has G1 at 48,000 lb, 45.8% and "OK". Tapping another girder on the plan, or tapping or dragging a crane, loses the figure too. So it goes with other fields: a clearance of 60 ft for the 69 kV line was lost, leaving 11 of 12 set where 3 can be.

**2. The browser's Print drops a refused figure without a word, and prints the old one.**

- **Input:** in the example, click G1, type "148,000 lb" in Weight, and use the browser's Print while still in the field.
- **Right answer:** the page says that the weight was refused. README.md says that a typed figure is saved at a print, and that a refused one's field says what it takes. Clicking Sheets in place of Print does show "Weight (lb): Enter 1 to 10,000,000 lb.", and printing with "148,000" makes G1 unliftable.
- **What it did:** it printed G1 at 48,000 lb and "OK". No message appeared before, during or after the print, and the entry was gone. A weight of "148000.0" and a length of "117.25" also got no message.

**3. A click on the next girder in the list is ignored, if the figure that was just typed shifts the list.**

- **Input:** in the example, under By position, click G6, and type 90000 in Weight. Without pressing Enter, click G7 in the list.
- **Right answer:** G6's weight is saved, and G7 is selected, as happens under In order.
- **What it did:** the weight was saved, but the fields were still G6's. Someone going down the list with the shop drawings could then type G7's weight over it. Touch does the same.

**4. Three slips on the printed sheets.** These do little harm.

- **An old date.** Open Sheets on January 8, leave the tab until the 11th, rename the job there, and print. The sheets should be dated the 11th, and all are dated the 8th. Going to Plan and back corrects it.
- **A blank page.** In the example, type "148,000 lb" in G1's Weight, click Sheets, and print with the notice on show. There should be 6 pages, each with its stamp. There's a 7th, with no text.
- **A line with no label.** Give the 69 kV line just two poles, at (-200, 60) and (800, 60). Its label, "69 kV line, keep 20.0 ft clear", should be on the part that's drawn. It's outside the drawing on all five sheets, although their notes still give the clearance.

### For the owner to decide

1. **Should the page warn of two girders on the same bearings?** In the example, add a span of four 48,000 lb girders, 70 ft long, at east -85.5. They land exactly on G1 to G4. The page says "15 of 16 girders set", and A's sheet has all eight as "OK". Neither README.md nor the sheets list this among what isn't checked.
