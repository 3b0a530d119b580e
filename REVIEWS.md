# Reviews

## 2027-01-09, of cd5d599

Points are in mm on a 240 × 160 panel. Unless a sample is named, the cloths are red, yellow, green and black, the allowance is 1.5 mm, and shapes are unsmoothed and listed in the order given.

### What was tried

- **The built page in Chromium:** the four drawn samples in both orders, Two windows, strips from 0.03 to 2.96 mm, teeth, nubs, shapes that touch, and freehand drawing. Their PDFs have one page for each sheet, on A4 and Letter.
- **Keeping her work:** typing and then pressing elsewhere, Undo and Redo, a change of order during Play, keys held at a flag, two tabs, full or damaged storage, files that are cut short or impossible, and the same file twice. Nothing was lost without a warning.
- **Size:** 60 crossing lines with 2,763 flags, and 3,000 dots on 500 × 500. An edit, a change of order or the guides took 3 s at most. The very largest design wasn't run.
- **The random tests** of tracing, flags, scissors, sections, numbers and order, in a scratch copy with busier designs of three to seven shapes. They found nothing.

### Bugs

**1. Shape by shape, the first shape is left unfinished if a later line covers the edge of its fill.**
- Input: *Fish*, a box from (40, 40) to (120, 80) that shows green, with an 8 mm yellow channel. *Slits*, a green line 4 mm wide from (20, 120) to (20, 145) with a 3 mm yellow channel, in a row of 12, one every 15 mm. *Rim*, a black line 4 mm wide through (40, 40), (120, 40), (120, 80), (40, 80) and (40, 40). Choose Shape by shape.
- Right answer: Fish 1, Rim 2, and then the slits, so that (80, 60) is green after 6 steps. Fish has a cut of its own, and Rim 2 is the cut that opens its green. The ticket says that the first shape is finished "as early as it can be, down to its deepest cloth", and README.md says so too.
- What it did: Fish 1, Slits 1, Slits 2, Rim 2, Rim 3, with no note. The whole fish is still yellow at (80, 60) after 9 steps, when every slit is sewn, and is green only after Rim 2.
- A copy can be left behind in the same way. Take *Win*, a green box from (40, 40) to (80, 80) in a row of 2, one every 80 mm; a yellow box from (20, 120) to (60, 130); and a green line 6 mm wide round the second copy's edge. When Win's 6 steps are done, that copy is still red at (140, 60). The ticket says that a shape's copies go with it.

**2. The cross section can miss the cut that's being made, as it does on the turtle's head.**
- Input: New, Sea turtle, Step through. Leave A and B alone, and go to "Cut Head in layer 2" or "Cut Head in layer 3". Those are steps 19 and 40 layer by layer, and 16 and 19 shape by shape.
- Right answer: the section crosses the head, and shows that cloth being cut, folded and sewn. SPEC.md has each cut, fold and seam shown in cross section, and the page calls this "Follow the work". Every other cut of every sample is crossed.
- What it did: the section runs from (75, 78) to (125, 78), across the shell and about 30 mm below the head. It has no scissors mark, and doesn't change during the cut, the fold or the seam. Dragging A and B gets round it.
- It also misses layer 3 of a lone black box from (80, 60) to (140, 100), with a green and then a yellow channel, each 22 mm wide.

### For the owner to decide

README.md gives the first four as rules. Each was seen on the page.

- **A main figure can be worked last.** Take a green box *Fish* from (40, 60) to (120, 100), then the Slits above, then a green box *Fin* from (70, 50) to (90, 70). The fin reaches higher, so the fish's cuts have its name. Shape by shape gives Slits 1, Slits 2, Fin 1, Fin 2, with no note. That fits the ticket's "no cut of its own", but not its aim of finishing the main figure first.
- **A tooth that's narrower than two allowances all along can pass.** With an allowance of 4 mm, a 41° tooth of cloth that's 7.5 mm at its base and 10 mm long has no flag. Nor has a nub of 0.8 × 1 mm. The page says "Every strip and channel has its 8 mm", though SPEC.md flags any narrower strip.
- **A step that's narrower than one hem passes.** With an allowance of 4 mm, a green box with a 1 mm yellow channel gets that same sentence.
- **A crumb goes without a word.** An island that she draws 0.7 mm square has no flag.
- **The Undo button, while she's clicking out a shape, undoes the edit before it,** though Ctrl+Z takes back a corner. Widen the panel to 400, click corners at (200, 100), (300, 100) and (300, 140), and press Undo and then Finish. The panel is 240 again, and two corners have been moved to x = 240 with no warning.
- **Just after she clicks Step through, the right arrow opens Print guides,** since the tab has the focus. Elsewhere in Step through it's the key for the next step.

## 2027-01-09, a second look, of b9a7a8f

Points and designs are given as above. The code hasn't changed, so the two bugs above still stand.

### What was tried

All of it was on the built page in Chromium. Touch was emulated, and nothing was printed on paper.

- **About 1,600 random designs,** checked against a model written for this review. They had spirals, scribbles, sawteeth, copies that touch exactly, two to five cloths, five sizes of panel and both orders. The finished face and every sheet's folds agreed with it, and neither the waste on a sheet nor a cut midway took cloth that's to be kept. Nothing panicked. The section differed from the face only at flagged gaps of 0 mm, and along a slit as below. Flags weren't checked again.
- **The controls:** pinches and taps on a tablet and a phone, one button pressed several times, and keys in menus, in dialogs and on a zoomed face.
- **Printing** in dark mode, with the widest title, and from Design.
- **Titles** with slashes, quotes, markup and emoji, saved and opened again. All came back whole.
- **150 edits in a row** on the blouse, which didn't slow it down.

### Bugs

**3. A pinch to zoom moves the shape under a finger.**
- Input: the Reef fish as it opens, in Design, on an 820 × 1100 touch screen. Put one finger at (100, 62) and another at (135, 95), and spread them, each by 50 pixels across and 50 up or down.
- Right answer: the face zooms, and the design stays as it is. The same pinch does that in Step through, and so does one in Design with both fingers on bare ground.
- What it did: it didn't zoom. Fish moved 15 mm left and 15 mm up, that was saved, and 1 narrow place became 20. A pinch also changes the design on a phone, or when only the second finger is on a shape. With the Line tool, it adds a line. Undo takes the move back, until she reloads.

**4. Pressing the allowance's + twice raises it once, and can remove a cloth.**
- Input: two yellow boxes with no channels, from (100, 20) to (140, 40) and from (100, 43) to (140, 60), in a 1366 × 768 window. Click the + of Folding allowance twice, 5 pixels left of its middle, without moving the mouse.
- Right answer: the allowance is 2.5 mm, and there are still four cloths.
- What it did: the allowance is 2 mm, and the yellow cloth is gone, with no message. The first click raises a flag, and "Remove Layer 2" is then under the pointer.
- More often the second click is just lost. On the Reef fish or the Sea turtle, three clicks give 2 mm and not 3, at each of seven window sizes. With the two boxes, so is a click on Add a cloth just after she types an allowance of 2.

### For the owner to decide

Each was seen on the page.

- **The section runs along a level slit, and not across it.** Take a yellow line 3 mm wide from (60, 80) to (180, 80), with no channels. Its two long hems are never shown. After the cut and before the fold, the section has 40 mm of yellow where the face has only a hairline. It's worth trying with the cure for bug 2.
- **A dot of just two allowances has almost no cutting line.** A yellow dot 3 mm wide has no flag, and its cut on the guide is under 0.1 mm across. Nothing says to snip outward, which she'd have to do to fold it.
- **A held arrow key can use up Undo.** Each half millimetre is one of its 200 steps. Delete a shape, and hold arrows to move another just over 100 mm. The deleted one can't be brought back, though the page says that Undo lasts until she closes or reloads it.
- **On a phone, a corner within about 12 mm of the last one ends the shape,** unless she has zoomed in. With Line, taps at (30, 80), (50, 80), (55, 72) and (60, 80) give a line with just the first two.
- **An outline that overlaps itself leaves the overlap uncut.** A five-pointed star drawn in one stroke has a red middle. A freehand circle that runs an eighth of a turn past its start gets a sliver and two flags.
- **The browser's own Print command, in Design, prints the workroom** on four pages, with no guides.
- **Two keys surprise.** Once she has clicked or dragged a zoomed face, the arrows pan it, and don't move the shape or take the next step as Help says. Backspace deletes the selected shape while the New menu is open.
