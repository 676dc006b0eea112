# Reviews

## 2027-01-09, of 425b16d

Two small bugs were found, both in previews. Neither loses work or gives a wrong figure. Hexes are
given as (column, row), counted from 0 at the northwest corner.

### Bugs

**1. A step's Preview button jumps from under the pointer if the chosen wish is already granted.**

- Input: in a window of 1366 × 700, on the sample, wish for pinewood on Gullhaven's hex, and ask for
  a plan. Choose "Jungle southeast of Port Sel", and then Winter. Scroll the panel to its end, and
  click step 3's Preview button. Click again without moving the pointer.
- Right: the button stays put, and the second click ends the preview. README.md says that beside the
  map "a Preview button stays where it is as a preview starts, changes or ends".
- Seen: the 26-pixel button moves down 20 pixels, so the second click misses it and the preview stays.
  It can also move as a preview ends. With steppe wished on (35, 11) instead, and chosen, preview step
  3 in Winter, scroll to the end and click the button again: it moves 41 pixels. It was never seen to
  move while an unmet wish was chosen.

**2. A brush that's used by keyboard doesn't end a preview, unless it changes her own map.**

- Input: on the sample, choose Plains, ask for a plan and preview step 3. Move the map's cursor to
  (31, 12), which the preview shows as sea, and press Enter.
- Right: the preview ends, and she sees the plains there, as she does after a click on that hex.
  README.md says that "using a brush ends the preview".
- Seen: nothing happens. The preview stays, and the hex still reads "Sea", as if the brush had failed.
  A hint's preview does the same: preview the desert's ridge, and press Enter with Mountains on
  (24, 7).

### For the owner to decide

Each of these follows README.md, but could hurt her. "Case 6" is the sample with pinewood wished on
Gullhaven's hex.

- **Should a step keep a title that's no longer true?** On a generated map, step 1 was "Raise the
  ground here to mountains" and step 3 "Lower the ground here to highlands". With step 1 left out,
  "Apply plan" *raised* those 15 hexes from plains to highlands, and the title still said "Lower".
- **Should "Keep it" warn, as a hint does?** In case 6, keeping step 1 sets back the desert, and
  nothing says so. The card shows only the whole plan's figures, "Grants 25 of 25". She sees that
  step's own figures and warning only if she leaves out all the later ones.
- **May she apply steps that the page objects to?** This is README.md's open question. In case 6,
  leaving out the wind grants 17 of 25, up from 5, but can't be applied, since it loses granted hexes.
  On generated maps, one choice of ticks in five was refused, mostly for granting no more hexes.
- **Is it acceptable that a crash loses recent painting?** Five hexes were painted 3 seconds apart,
  and Chromium was killed about 20 seconds after the last. Two came back, with no word of the others.

### What was tried

All of this was on the built page, in Chromium with a real worker, and found nothing else.

- 100 plans on generated maps with locks and towns, under all 3,144 choices of ticks. The figures,
  warnings, unmet wishes and whether Apply is offered matched a separate model of the climate. So did
  a preview's counts for each choice, and one applied map for each plan, whose locks were kept.
- One wish on all the land, 100 wishes (6 seconds for a plan), and 1,092 wishes with as many towns
  (9 seconds to find none), after stopping the search eight times.
- Map files that are empty, cut short, older, or have a byte order mark, a wish twice, a hex off the
  map, crossed latitudes, or a wish, town or lock at sea.
- A second tab's change during a preview, while the first tab is frozen, and before going Back to it.
- Double clicks and taps on the plan's buttons, from phone to desktop sizes. Strokes that end off the
  map or under the help. The latitudes at both poles, with Undo and Redo.

### What's called proved

- README.md listed it as tested that a step that's left does what its title says. That isn't always
  so, as above, and README.md now says that.
- It called it proved that keeping a step does nothing unless the rule allows it. In a scratch copy,
  with the check for a flaw taken out of `can_keep`, trimming.stet and plans.stet were still proved.
  Nor does a claim say that a step after one that's left out can be previewed. README.md now lists
  both as only tested.
