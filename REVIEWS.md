# Reviews

## 2027-01-08, of commit 24dced2

I tried the built site in Chromium, with a mouse, keys and emulated touch:

- 150 random courtships, some with tiny lace, on every paper and in both units. I measured their lines against the ripples, the print against the blueprint, and its width against its words.
- Twenty odd titles through Copy link and a saved SVG, broken links, reloads, Back, and Undo and Redo across links.
- Taps with the focus on each kind of control, held keys, late replies, and pairs in both orders.
- Fourteen window sizes from 320 pixels up, PDFs of each paper, and the largest ornament.

I found two bugs. Neither is in the geometry, the files or the inches.

### Bugs

**1. Of two close beats, pressing the earlier one removes or moves the later one.**

- Input: in a window of 1440 × 900, open `#1000.1080_2000_-138.-238.138.-238_12.3`, and double-click the very center of the first call's pin.
- Right answer: the call is 1.08. README.md says to double-click a beat to remove it, and that nudging one moves no other.
- It did: the call is 1.00, so the other beat went. Dragging from that spot 40 pixels right gives 1.00, 1.59, and dragging left does nothing.
- It needs no link. On the opening study, drag the second call right until it stops at 0.52, and let go. Dragging it back by its center does nothing, and a double click there removes 0.60.
- On a phone 390 pixels wide, it happens with beats 0.16 s apart, though not 0.20. With `1000.1160` for the call, a double tap on the first pin leaves 1.00, and dragging it left gives 1.00, 1.08.

**2. F and J together keep or wipe an unanswered rhythm, by which key the browser reports first.**

- Input: press F at 0, 0.3 and 0.6 s. Wait seven seconds, with the page saying "You can still tap Answer". Press F and J with the same time stamp, F first.
- Right answer: a call of 0.00, 0.30, 0.60, 1.40 and an answer of 1.40, which is what Both gives, and J first. README.md makes all three the same pair, "in either order", and says that a late reply keeps its partner's rhythm. Nobody can choose the order of two keys pressed together.
- It did: both rhythms became 0.00, and the three calls were gone with no warning. Undo brings them back.
- After eight calls, J first is refused with "Neither tap was kept", and F first wipes all eight. With an answer that's waiting for a call, it's J first that wipes.

### For the owner to decide

- **Should the page warn that another paper shrinks the print?** README.md names this gap, but the page doesn't. An A4 print sent to a Letter PDF says "160 mm across" and measures 150.5. The page starts on A4, and choosing inches leaves it there, so people with Letter in their printers are likely to meet this.
- **Should A4 stop at 7.4 in?** Its "7.5 in" is drawn at 190 mm, which uses up the whole half millimeter that's allowed. Every other width that I measured was within 0.02 mm of its words.
- **Should Undo be off after a reload?** The history is gone, but the button is on, since the reload counts as opening a link. One press replaces the sheet and its title with the opening study. Redo brings them back.
- **Should Pause and saving end a recording?** Press F, J and then Pause or SVG. The next tap starts a new courtship, though it's inside the five seconds. Undo brings back the first.

## 2027-01-08, a second look, of commit d0fc7ca

The code is as it was above, so those bugs and questions still stand. I tried the built site in Chromium, where that review didn't look:

- Short, slow and repeated drags by emulated touch, and scrolling from each kind of control.
- 3,840 random presses, keys, drags and links, on a laptop and a phone, some with a key in the middle of a drag. Nothing panicked. After each 60, Undo went back to the opening rhythms, Redo came forward again, and the link opened the same sheet.
- Titles typed key by key and through an input method, file names in several scripts, links with broken escapes, and addresses with a query.
- A link or Back right after a long drag, and a recording in a tab that's frozen or left.
- High contrast, large fonts, printing with a toast and a tip showing, and memory over 900 changes of study or view.

I found three bugs. The touch was emulated, so on a real phone the distances and times in the first two may differ.

### Bugs

**1. On a touch screen, a short nudge adds a beat where the finger went down.**

- Input: on a phone of 390 × 844, open the opening study. Put a finger on the center of the last answer's pin, at 3.00, slide it 10 pixels right, and lift it.
- Right answer: the answer is 1.80, 2.10, 2.40, 2.70, 3.20. SPEC.md has "nudge one beat", and the same drag by mouse leaves five beats.
- It did: the answer is 1.80, 2.10, 2.40, 2.70, **3.00**, 3.20, with no warning. One Undo takes away the extra beat, and a second takes back the nudge.
- It happens for slides of 9 to 12 pixels, which is 0.18 to 0.24 s, though not for 8 or 13. A slow slide of 1.5 s does it too, and so do a leftward one, a broad finger, a tablet and the print.
- The bar under a rhythm does the same. Sliding the answer's 10 pixels right, held 3 pixels from its left end, gives **1.86**, 2.00, 2.30, 2.60, 2.90, 3.20.

**2. On a touch screen, two quick nudges remove the beat.**

- Input: on that phone and study, slide the same pin 5 pixels right, and lift. After 0.3 s, slide it 5 more.
- Right answer: the last beat is at 3.20, as it is if the pause is 0.5 s. Each press moved the beat, so they were two drags, and README.md has only a double click or Delete remove one.
- It did: the answer is 1.80, 2.10, 2.40, 2.70.

**3. In a high-contrast theme, the beats can't be seen.**

- Input: open the page with `forced-colors: active`, as Windows' contrast themes set it. I emulated the light one and the dark one.
- Right answer: the pins show, since the hint under them says "Drag a beat".
- It did: both lanes are empty, with no pins, bars or ruler, so there's nothing to aim at. In the light theme, the studies' pictures are blank too, but for the chosen one.

### For the owner to decide

- **Should dragging a strider in mid-dance move its start so far?** Finish the opening study, and drag the caller 10 pixels left. Its start jumps from (-138, -238) to (-14, 0), where it was standing, so a small slip makes a quite different ornament. Undo brings back the first.
- **Should scrolling on a phone change the dance?** A swipe upward that starts near the right end of the Petals slider scrolls the page, and also changes 12 petals to 17. Layers does likewise. Undo is near, but nothing says that it's needed.
- **Should a Russian title be half the size of an English one?** "Моей дорогой Маше на память" and "To my dear Masha, with love" both have 27 characters. On the blueprint the first is set at 10 units and the second at 20. The first is then smaller than the title block's small print, and fills under half of its box.
