# Reviews

## 2027-01-09, at 1b728ee

I found one small bug, in the walk home's words, and none in the rules or the warnings. Keys below are
one for each shot, and a dot sits the shot out.

### What I tried

All but the last of these were on the built page, in Chromium.

- 671 random whole evenings with the warnings on, half of them blind, reaching all thirteen endings.
  The companion drew away 348 times, never from an unmarked gesture or in a fright, and was always
  still away in the next shot. The events added up to the final feeling, and each reading's score was right.
- Every shot of those, measured at one of the four phone sizes or two laptop ones. No text or button
  was clipped or covered, and nothing scrolled.
- Reloads, second and third tabs, Back to a cached page, an old save, blocked and full storage, odd
  addresses, double clicks, and a gesture in the clock's last second.
- Making the film for each of the 99,999 tickets, in a test that I didn't commit.

### The bug: the walk home tells some moments wrongly

- **Input.** Open `?ticket=43608`, play `112.33432411353.341.`, and say anything. You take hands in
  shot 14, and shot 16's caption is "Jun squeezes your hand."
- **Right answer.** Row 16 tells of a squeeze between two people who are holding hands. README.md says
  that the walk home tells the truth.
- **What it did.** The row says "Left a hand there, and meant it", and Jun thinks "My hand is waiting
  for someone. It's you." That line came up hand in hand in 31 of the 108 evenings that had such a shot.
- Your own squeeze goes the same way. On `?ticket=2`, after `1144.334.31234345`, press "Squeeze their
  hand". Row 18 says "Left a hand there", and you think "Not moving is the hardest thing I've ever done."
- A rarer one: on `?ticket=43`, play `141.13.14343154.....`. Shot 16 is a joke, and you think "In all
  this quiet, you did that."

### For the owner to decide

I saw each of these. README.md allows them or is silent, but a player could mind.

1. **Another tab can wipe a film that's open.** Play `....3.` on ticket 2. In a second tab, dim the
   lights on ticket 4, and then open ticket 2, which shows a lobby, and dim them there. The first tab
   jumps from shot 7 to shot 1, with no warning, and its moves are gone.
2. **"Another evening" discards a different tab's evening.** Finish ticket 2, and play `...3` on ticket
   4 in a second tab. Press "Another evening" in the first, and reload the second: it's a lobby.
3. **Back can undo a drawing away.** Play `...` on ticket 4, go to another page, open ticket 4 again and
   press 3, so that Jules draws away. Dim the lights on ticket 2, and go Back three times. You're in
   shot 4 before the lean, and can play on. Without the visit to ticket 2, Jules rightly stays away.
4. **A double click on "Next shot" skips a shot unseen,** for good. The gestures' buttons ignore a
   second click, and this one doesn't.
5. **With storage blocked or full, a notice covers "Just watch"** at 320x568, if you ticked the
   warnings' box. It stays until it's dismissed.
6. **Late marks say little.** In shots 15 to 20, unless you were apart or holding hands, 68% of the moves
   toward them that lacked a perfect excuse were marked. There's no way to turn the marks off in the film.

### What's called proved

README.md is corrected in three places.

- Outside silence, no claim says that a meant gesture counts as a risk. In a copy where none did, so that
  a risk could never be dodged, all 214 claims were still proved. A test caught it.
- "Manner never changes whether a gesture makes them draw away" holds for one moment, and not for an
  evening. On blind ticket 104, `322.3..2311321.3` makes the guarded companion draw away. The same
  person made straightforward has warmed by then, and stays.
- "A gesture of theirs that isn't their habit and has no perfect excuse is meant" covers only the one
  that opens a shot. On blind ticket 14, a mere friend returns `4` in shot 1.

## 2027-01-09, a second look, at 34528e3

I found one bug in play and two small ones in the walk home's words, and none in the rules. Keys are
written as above.

### What I tried

All of it was on the built page, in Chromium. I used no real phone or screen reader.

- 940 random whole evenings, 409 of them blind, against a second copy of the rules in Python. Given the
  companion and the gestures that they opened with, it agreed on every reaction, cost, event, time away,
  guard, chart, reading's truth and ending.
- A click, a tap and Space held across a change of shot. The clock with the help open and after pauses,
  held keys, other keyboard layouts, and the keys once the focus is lost.
- Two whole evenings at each of 26 other sizes, from 280x653 to 2560x1300, with their lobbies, corners
  and walks home. No text was clipped or overlapped. Also forced colors, and reduced motion.
- The sound's level in each kind of scene, muted, after a reload and at the corner. I didn't listen to it.
- Restarting the browser in mid-film, damaged keepsakes, a cached page with stale ones, Back and Forward
  around the link to the monologues, and the copied link.

### Bug 1: a safe gesture pressed as a shot ends is made in the next shot

- **Input.** Open `?ticket=2`, turn the warnings on, and play `...` with the clock running. Shot 4 is a
  fright, and "Lean closer" is unmarked and "proves little". Press it just before the clock runs out, and
  let go just after. An ordinary click of a tenth of a second does it, as does a tap, or Space.
- **Right answer.** The lean counts in the fright, or isn't made. TICKET.md says that a gesture without a
  mark never makes them draw away, and SPEC.md that it's weighed against the excuse at that moment.
- **What it did.** The lean is made in shot 5, which is silence, and Indy draws away. The walk home has
  "says a great deal" and "It was too much, too soon (−3)". There's no taking it back. The moment is
  brief, but every film has two frights that cut straight to silence.
- "Just watch", pressed at that same moment, goes from shot 4 to shot 6, so shot 5 is lost unseen.

### Bug 2: someone who has cooled denies why they came

- **Input.** On `?ticket=1`, play `44..4....42......4..`, and say anything.
- **Right answer.** Jun thinks as someone who came hoping, and has cooled. The same page says "Jun arrived
  smitten" and "They have liked you for months", and README.md says that the walk home tells the truth.
- **What it did.** In row 18, Jun thinks "That's not what I came for. Sorry."
- On `?ticket=221`, after `13.4...2`, Noor "came to find out whether they liked you", yet thinks "Hang on.
  Is this a DATE date?" in row 8. One of those two lines came up in 41 of the 130 evenings in which
  someone cooled to a friend.

### Bug 3: sitting back with a perfect excuse is told as a refusal

- **Input.** On `?ticket=1138`, play `4.6`, sit out the rest, and say anything. Shot 3 is a fright, where
  "Sit back" reads "You recoiled, that's all" and "proves little".
- **Right answer.** Tam makes little of it. SPEC.md says that a gesture in a fright proves little, and
  the chart of how sure they were drops by only 2.
- **What it did.** Row 3 says "Sat back · proves little", and beside it Tam thinks "I suppose that's an
  answer." That pair came up in 72 of the 940 evenings.

### For the owner to decide

1. **Sitting back from a risk can hurt less than doing nothing.** On ticket 51196, after `4314.1331.41.`,
   Noor takes a big risk in a dull stretch. Sitting still or hiding behind the popcorn takes them from 59
   sure to 54, but sitting back only to 57. The event is the same for all three.
2. **The film scrolls in a window a little shorter than the four sizes,** while the clock runs: by 46
   pixels at 320x454, 40 at 568x260 and 20 at 740x280. A small phone's own bars may leave that little.
