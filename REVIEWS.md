# Reviews

## 2027-01-08, at 5dcac70

All of this was seen in the built site, in Chromium. Points are (east, north), in feet.

### What was tried

- **390 random jobs,** against a model written for this review. They used both ways of choosing positions, and had rigging changes, ties, lines, charts that dip, very heavy loads and sites at the plan's edge. Leaving out 20 that came within 0.25 ft of a clearance, the positions, shares and setups all agreed. On 92 of the jobs, Try it gave the suggestion's figures.
- **Entries:** odd figures, names and pasted charts, the ends of the rigging's range, and a typed figure that's left by a click, a drag, a print, a reload or a close.
- **Keeping work:** two tabs, replacing a job and undoing that, keys pressed in dialogs, and files that are old, cut short, doubled or edited by hand.
- **Printing,** with long names and with up to 260 lifts on a sheet.
- **The search** on long bridges, for its time, and against a copy that's allowed more steps.

No lift was found to pass that should fail.

### Bugs, worst first

**1. Download leaves out a line that has just been traced, with no warning.**

- **Input:** in the example, choose Overhead line, and click once at about (-141, -28) and once at (133, -28). Press Download. Then choose New, an empty site, and Replace. Reload, and open the file.
- **Right answer:** the file has the line, so no girder can be set, or else the page says that the line was left out. README.md says that a tracing with enough corners joins the job unless it's canceled, and a print, a reload or New does add it.
- **What it did:** the file has no such line, and opens with "11 of 12 girders set". The line itself went with the job that was replaced, although that job had been downloaded first, as the Replace question advises.

**2. With overhead lines, the search on a large job takes minutes, and renaming the job makes it start again.**

- **Input:** an empty site with the example's crane, and a chart of 900,000, 480,000, 220,000, 130,000 and 84,000 lb at 20, 50, 100, 150 and 200 ft. Ten spans are centered at (0, 0), (120, 0) and so on to (1080, 0), azimuth 90. Each has 8 girders, 9 ft apart, 118 ft long, 3.5 ft wide and 60,000 lb. Each has a truck at its own east, azimuth 90, at north -90 and 90 by turns. Two lines, with a clearance of 20 ft, run along north 135 and -135, with a pole every 100 ft from east -250 to 1350. Wait for the suggestion, and then change the job's name.
- **Right answer:** README.md gives "up to 40 s" for a job of this size, and without the lines this one takes 15 s. The job's name can't change the suggestion, so that should need no wait.
- **What it did:** it took 102 s. After the new name, the suggestion and the green ground vanished, and the same suggestion came back 102 s later. With the lines at north 1,000 and -1,000, where no lift comes near them, it still took 62 s. A similar job with three lines took 195 s, with another search running beside it.

**3. A span that runs past the plan's edge is accepted.** This does little harm.

- **Input:** in the example, add a span of 40,000 lb girders at east 9,990, with the form's other figures as they are.
- **Right answer:** it's refused. README.md says that a span that would run past the edge is, and these 80 ft girders end at east 10,030.
- **What it did:** it added all four.

### For the owner to decide

README.md allows each of these, but each could mislead someone.

1. **Should the page say when the search has reached its limit on steps?** An ordinary job reaches it, and is then told of one position too many. Take the example's crane, and ten spans centered at (0, 0), (101, 0) and so on, azimuth 90. Each has 8 girders, 9 ft apart, 100 ft long, 3.5 ft wide and 48,000 lb, and a truck as in bug 2. There are no hazards or positions. The page says "8 positions might do", in 16 setups, with no note such as a coarse search gets. Seven set all 80, in 13 setups and at the same 79.5%: (38, -50), (164, 50), (334, -52), (468, 50), (644, -50), (756, 50) and (876, -52). All are on the search's own grid.
2. **Should the reasons say that an unliftable girder is tied?** In the example, tie G1 to D. The summary prints "Unliftable: G1", with "From D, off T2: A reach of 194.5 ft is beyond the chart." No sheet mentions the tie, so its reader can't tell that A would set G1 at 45.8%.
3. **Should a girder that lands in line with the boom be tried turning both ways?** As it is, a site and its mirror image can get different answers. Take the example's crane at (0, 0), and its G1 alone, at (0, 65), azimuth 0. The truck is at (60, 25), azimuth 45, and a line with 20 ft of clearance runs from (-23, 40) to (-23, 200). G1 is unliftable, for the line. Mirrored east to west, it's "OK" at 55.7%. It's also "OK" unmirrored, with the crane at (-0.1, 0).
