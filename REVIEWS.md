# Reviews

## 2027-01-09, a second review, of cf39538

This one looked where the review below didn't: text fields, Undo, gestures, the slider, storage and
the air's stories. It found two more bugs. Neither gives a wrong figure. The code hasn't changed since
that review, so its bugs and questions are still open. Hexes are given as (column, row), counted from
0 at the northwest corner.

### Bugs

**1. Ctrl+Z just after founding a town erases the map's title, and leaves the town.**

- Input: choose New, then "Empty ocean". Type "Eldermoor" as the title, and paint land at (20, 14).
  Choose Towns, click that hex, and press Ctrl+Z.
- Right: the town goes, since the help gives that key as Undo and the town is her last change. At
  worst nothing happens, since the page has put the focus in the town's name. The title, which she
  finished two changes earlier, stays either way.
- Seen: the town stays, the title is emptied, and the focus jumps to the title. The empty title is
  stored. The Undo button brings it back if she notices, but after a reload it's gone. On the sample,
  with "Eldermoor" typed over the title, one Ctrl+Z leaves "E" and a second "The Realm of Ambrath".

**2. Undo can change which wish is chosen, though some of the chosen one is left.**

- Input: on the sample, choose "Paint wishes" and Tundra, and click (34, 15). Then drag from there
  through (34, 14) to (34, 13), which is a hex of the forest wish. Press Undo.
- Right: the tundra stays chosen, with its one hex. README.md says that the chosen wish is "the one
  that was last painted or clicked, for as long as any of it is left".
- Seen: the tundra is still listed, but "Forest northwest of Kessary" is now chosen, though she never
  painted or clicked it. That's so even if she clicks the tundra in the list before the Undo. If the
  drag stops at (34, 14), short of the forest, the tundra stays chosen.

### For the owner to decide

These may be deliberate, or are the browser's way, but each could hurt her. Touch was emulated, in a
window of 390 × 800.

- **Should she be told that Undo keeps only 200 steps?** "Replace this map?" says that "Undo can bring
  it back only while this page stays open", and neither it, the help nor README.md gives a limit.
  After replacing a worked map and making 200 dabs, Undo stopped at the empty ocean, and the old map
  was lost with the page still open. Each repeat of a held arrow key on the latitude slider is a step
  too, so sliding 100° south and back again did the same.
- **Should a pinch paint?** On the sample, with the brush that the page opens with, spreading two
  fingers from (15, 14) and (22, 14) didn't zoom. It painted and stored eight hexes of mountains. The
  same pinch with "Ask why" zooms. A test says that a second finger is ignored, but README.md doesn't.
- **Should scrolling past the slider move the latitudes?** Under "Winds & latitudes", an upward swipe
  that began on the slider's track scrolled the page, and also moved the southern edge from 8° N to
  59° S. That was stored, and the granted jungle fell to 0 of 5. Undo takes it back. A plain slider in
  Chromium does the same, but here the whole climate changes while the map is scrolled away.

### What was tried

All of this was on the built page in Chromium, and found nothing else, except that at a width of 320
the zoom-in button covers the end of "Warmth".

- The saved notes of 40 generated maps, with a town on every land hex. In all 56,394 stories of the
  air, the seas, summits, distances, shares lost, climbs and rain matched a separate model.
- Ctrl+Z under each dialog, on a lock's box and in the middle of a slider's drag. The slider's thumbs
  pushed together. Double clicks and drags with Towns. The arrow keys in short windows, with the mouse
  resting on the map.
- A stored map that's cut short or from before locks, a script that loads slowly, opening a second
  tab, and opening one file twice, with Cancel, Undo and Redo.
- Titles typed by an input method, or with slashes, dots or emoji, and the files' names for them.
- A stroke and all three kinds of Save with 1,092 wishes and as many towns, each within two seconds.
- Dark mode, a phone on its side, and sorting the logbook during a preview.

## 2027-01-09, of 425b16d

Two small bugs were found, both in previews. Neither loses work or gives a wrong figure. Hexes are
given as (column, row), counted from 0 at the northwest corner.

### Bugs

**1. A step's Preview button jumps from under the pointer if the chosen wish is already granted.**

- Input: in a window of 1366 × 700, on the sample, wish for pinewood on Gullhaven's hex, and ask for
  a plan. Choose "Jungle southeast of Port Sel", and then Winter. Scroll the panel to its end, and
  click step 3's Preview button. Click again without moving the pointer.
- Right: the button stays put, and the second click ends the preview. README.md says that beside the
  map "a Preview button stays where it is as a preview starts, changes or ends".
- Seen: the 26-pixel button moves down 20 pixels, so the second click misses it and the preview stays.
  It can also move as a preview ends. With steppe wished on (35, 11) instead, and chosen, preview step
  3 in Winter, scroll to the end and click the button again: it moves 41 pixels. It was never seen to
  move while an unmet wish was chosen.

**2. A brush that's used by keyboard doesn't end a preview, unless it changes her own map.**

- Input: on the sample, choose Plains, ask for a plan and preview step 3. Move the map's cursor to
  (31, 12), which the preview shows as sea, and press Enter.
- Right: the preview ends, and she sees the plains there, as she does after a click on that hex.
  README.md says that "using a brush ends the preview".
- Seen: nothing happens. The preview stays, and the hex still reads "Sea", as if the brush had failed.
  A hint's preview does the same: preview the desert's ridge, and press Enter with Mountains on
  (24, 7).

### For the owner to decide

Each of these follows README.md, but could hurt her. "Case 6" is the sample with pinewood wished on
Gullhaven's hex.

- **Should a step keep a title that's no longer true?** On a generated map, step 1 was "Raise the
  ground here to mountains" and step 3 "Lower the ground here to highlands". With step 1 left out,
  "Apply plan" *raised* those 15 hexes from plains to highlands, and the title still said "Lower".
- **Should "Keep it" warn, as a hint does?** In case 6, keeping step 1 sets back the desert, and
  nothing says so. The card shows only the whole plan's figures, "Grants 25 of 25". She sees that
  step's own figures and warning only if she leaves out all the later ones.
- **May she apply steps that the page objects to?** This is README.md's open question. In case 6,
  leaving out the wind grants 17 of 25, up from 5, but can't be applied, since it loses granted hexes.
  On generated maps, one choice of ticks in five was refused, mostly for granting no more hexes.
- **Is it acceptable that a crash loses recent painting?** Five hexes were painted 3 seconds apart,
  and Chromium was killed about 20 seconds after the last. Two came back, with no word of the others.

### What was tried

All of this was on the built page, in Chromium with a real worker, and found nothing else.

- 100 plans on generated maps with locks and towns, under all 3,144 choices of ticks. The figures,
  warnings, unmet wishes and whether Apply is offered matched a separate model of the climate. So did
  a preview's counts for each choice, and one applied map for each plan, whose locks were kept.
- One wish on all the land, 100 wishes (6 seconds for a plan), and 1,092 wishes with as many towns
  (9 seconds to find none), after stopping the search eight times.
- Map files that are empty, cut short, older, or have a byte order mark, a wish twice, a hex off the
  map, crossed latitudes, or a wish, town or lock at sea.
- A second tab's change during a preview, while the first tab is frozen, and before going Back to it.
- Double clicks and taps on the plan's buttons, from phone to desktop sizes. Strokes that end off the
  map or under the help. The latitudes at both poles, with Undo and Redo.

### What's called proved

- README.md listed it as tested that a step that's left does what its title says. That isn't always
  so, as above, and README.md now says that.
- It called it proved that keeping a step does nothing unless the rule allows it. In a scratch copy,
  with the check for a flaw taken out of `can_keep`, trimming.stet and plans.stet were still proved.
  Nor does a claim say that a step after one that's left out can be previewed. README.md now lists
  both as only tested.
