# The Shared Armrest

Get through a first date at the movies using tiny gestures. Two shy people sit beneath a generated
film of twenty shots. In each shot you may glance, reach for the popcorn, lean, use the armrest,
leave your hand there, turn it palm up, or sit back. A gesture in a fright is safe and proves
little, and the same one in silence says a great deal. Your companion reads you, and sends signals
too. Afterward you say your piece, and the walk home shows both inner monologues side by side.

Click a gesture or press 1 to 6. The right arrow moves on, and P makes the film wait for you. An
evening takes about three minutes, and there are thirteen endings, one of them only on a
[blind date](#blind-dates). An address with `?ticket=2` always gives the same film and the same
companion. The browser keeps the endings that you've found, your count of blind dates, your look,
whether the sound and the [warnings](#warnings) are on, and the evening that you last played.

It's written in Stet, whose pages are experimental, and has only been tried in Chromium.

    stet run --watch    # serves it at http://127.0.0.1:8080, and needs Node 22.15 or later
    stet prove --thorough && stet test --thorough --scripts

## The rules that it keeps

Your companion is a friend, curious, or smitten (an *admirer*), according to their *warmth*.
Separately, they're from 0 to 100 *sure* that you like them. They take a *risk* when they mean a
gesture that has less than a perfect excuse, and you aren't holding hands. Their *manner* and *guard*
are explained under [blind dates](#blind-dates).

The rules below are proved, for every film, companion, manner and order of play, with three limits:
- The proofs cover what the game works out. That the page draws it, saves it and hands it the right
  moves is only tested, as is whether a line of text suits its moment.
- Where a rule speaks of a risk, it's proved of the risks that the game spots. It never counts an
  unmeant or perfectly excused gesture as one, and misses none in silence. That it spots them in other
  scenes is only tested.
- A proof says nothing of a step that crashes or never ends. Indexes and sums that the compiler can't
  prove safe are checked at run time.

**Each gesture is weighed against its excuse.**
- How your companion reacts, and how much surer of you they become, are worked out from the scene
  that's on the screen at that moment. A better excuse never makes a gesture more telling, or
  likelier to make them draw away.
- In a fright, no gesture costs nerve, cools their feelings or makes them draw away, and no move
  toward them makes them less sure.
- No number of perfectly excused gestures takes them past wondering whether you like them. A change
  of shot never makes them surer, and only makes them less so if you ignored a risk that they took.
- In silence, every move toward them counts for at least twice as much as any move can in a
  fright, until they're as sure as they can be. One is enough to set them wondering.
- They put a move toward them down to the film only if its excuse is perfect.
- If they take a risk that says a great deal, and put your answer down to the film, you've dodged it.
  They become 5 less sure, every time. That's the shot's event too, unless you've let a risk drop before.
- Other things being equal, a friend can take no more without drawing away than someone curious, who
  can take no more than an admirer. Once they're a little at ease, each can take less than the next.
- They never draw away from a gesture that they made themselves in the same shot.
- While they're beside you and it's your move, you can lean in any fright, and with two nerve you
  can glance or lean in any scene.

**Their feelings are set before the film, and change only through events.**
- Their warmth is what they arrived with, plus the events so far, and their feeling goes by that
  alone. No gesture or change of shot alters who they are or rewrites an earlier shot.
- It falls only when you make them draw away, or when you ignore, sit back from or dodge a risk that
  they took. If neither of you does anything, it doesn't change.
- Each event in the record fits what happened in its shot, and only overstepping counts more than
  once. So someone who came as a friend never leaves smitten.
- No event is missed. If one that hasn't happened before fits a shot, that shot has an event. While
  their guard is up, the only warming event that fits is being given room.
- The figures for the chart of their feelings begin and end at the true ones, and move only at
  events. Those for how sure they were are the ones in the record.

**When they draw away, you can't close the gap.**
- Drawing away widens the gap, and lasts at least through the next shot. All that you can do is give
  them room, or nothing. Neither moves them, narrows the gap or brings them back any sooner.
- They stay away for at least two changes of shot if they were smitten and three if not, and two more
  for each time that it has happened before. No function can make an evening where they're back sooner.
- The evening is worked out from a diary of your moves. Each entry is just one gesture or one change
  of shot, and none takes back a gesture. A diary's saved text reads back exactly.
- If they're away in the last shot, they're still away outside. Whatever you say, the ending is Room
  to Breathe, and the two of you are given the widest spacing in the street.
- If they only want a friend, nothing that you say gives a romantic ending or a close spacing.
- In the figures that the seats are drawn from, a wider gap between your postures always slides and
  tips you farther apart. So leaning can't make up for their drawing away.

**They can be read, but nothing tells you how they feel until the walk home.**
- If they open a shot with a gesture that isn't their habit and has no perfect excuse, they mean it.
  They never mean one while they're only a friend. This doesn't cover returning a gesture of yours,
  which an affectionate friend does too.
- The gesture that's recorded is the one that they chose, and their pose shows it as the shot begins.
- Each shot has a roll of a hundred-sided die, made before the film. If they're beside you and dare any
  gesture, someone curious means one on 45 of its sides, and an admirer on 60. Both always dare to lean
  in a fright.
- The film and the street corner are drawn from a `Sight`, which is what you can see from your seat.
  It's true to the evening, and is the same for any two companions who have acted alike, whatever each
  feels or means. How they act does depend on their feelings, which is the game.
- On a blind date it's the same whatever their habit and manner, too. The corner's questions are
  worked out from it alone.

**They keep to their manner.**
- On an ordinary date, they're straightforward.
- At any one moment, manner doesn't change whether a gesture makes them draw away, or what it weighs.
  Over an evening it can: someone guarded may miss being warmed, and so be able to take less.
- Someone affectionate returns every hint toward them that doesn't make them draw away. No other
  friend returns anything, and an affectionate one returns only hints.
- The guard in each shot goes by how sure they were before it, and how often they'd drawn away. While
  it's up, they return nothing, take no hand, mean only perfectly excused gestures, and are warmed
  only by being given room.
- Asking gives Ask Me Again exactly when they're smitten, beside you and have their guard up.
  Goodnight then gives Ships in the Night. No ending is a romance while their guard is up, and any
  other admirer who's beside you says yes.
- The figures for the walk home say that their guard came down, or went back up, exactly where it did.

**Your reading is marked by what was really so.**
- The corner asks about the first three shots that they opened with a less than perfectly excused
  gesture.
- Each answer is set beside the record: how they felt at the end, and whether they meant the gesture.
  One that's marked as only habit really is their habit. A reading counts as free of mistakes only if
  every answer matches.
- An answer changes neither the evening nor your parting words, which are all that the ending goes
  by. Once the diary has those words, nothing changes them or your answers.

**A warning never misses, and gives nothing away.**
- A gesture that the rules leave unmarked never makes them draw away.
- A gesture is never marked if you can't make it, it's perfectly excused, they've just made it, it's
  sitting back or giving them room, or you're holding hands. Any other is marked exactly when it says
  a great deal, or your earlier gestures could have made someone 30 sure.
- The marks are worked out from the `Sight` alone, so they're the same for any two companions who have
  acted alike.

**The walk home tells the truth.**
- The monologues have one pair of thoughts for each shot, picked from lists of lines. Each of theirs
  comes from a list for how they arrived, and for what they really felt, meant or did in that shot.
  Yours go only by what you could see. That the lists have the right words is only tested.
- They always say what they made of your gesture, and why they made their own. Where a habit and the
  film would both explain it, they may give either.
- In a shot that begins hand in hand, both sides' thoughts about your excused move toward them come
  from lists about sharing it, and none from those about hiding behind the film. Whoever squeezes
  there draws on the list for a squeeze.
- If you sit back from someone beside you with a perfect excuse, both sides draw on lists that make
  little of it. If that drops a risk that said a great deal, theirs is the list for being left
  unanswered.
- Only someone who likes you and has their guard up thinks of holding back. They do whenever they go
  still at a gesture of yours. They also do in a shot that you sit out, unless they're away, just back
  or holding your hand, or made a gesture that meant nothing.
- An ending that's written for a friend, for someone curious or for an admirer goes only to such a
  person. You only walk home hand in hand if you were holding hands, and they're smitten.
- The verdict on what they believed follows how sure they ended up. It's "had no idea" only if they
  never wondered, and never took a move toward them as meant.

The compiler keeps the evening itself private to cinema.stet, and package.stet stops a view from
making it again from its ticket. The walk home can only be given an evening that's over, which is
checked each time. That cinema.stet hands it over in no other way is tested. package.stet also lets
only the lobby and the gestures' buttons read whether the warnings are on.

These are only tested too:
- which event is named when several fit
- the exact figures for how much they can take, and how much they dare
- that every film has its scares, jokes, dull stretches and silences
- that a ticket always gives the same evening, and that the page follows the one in its address
- that 500 ordinary dates go just as they did before there were blind ones
- that blind companions have the usual odds, whatever the ordinary ticket's one feels, in 3,000 tickets
- that you can't speak with a question left, the score, and the browser's count of blind dates
- that a walk home averages less than one repeated line, in six styles of play on each kind of date
- that patient play does better than hiding or barging in, with simulated players
- that the page shows the rules' scene, poses, captions, buttons, ending and monologues, and names
  no feeling or manner early, in 58 whole evenings. Eighteen are blind, with their questions and
  marks, and four are reloaded after every step
- that the warnings change nothing that happens. Eight of those evenings have them on, and one more is
  played both ways
- that every warning is deserved beside someone who has only ever been a friend, in 100 evenings
- that a warning is in its button's description for a screen reader, and the rows' shot numbers
- that the pictures agree with the gap, by working out where the hands land, and by measuring the
  faces in Chromium
- the words themselves, by samples of the captions and of each feeling's thoughts, and by searching
  the hand-in-hand ones for words of doubt
- that a thought is true to its moment. Every line that the shots of 3,000 evenings could draw on is
  searched for words that tell of their arrival, having cooled, the scene, a squeeze, a lone hand or
  a refusal. A line that's false in other words would pass
- the charts as drawn, and the counts that you're reminded of outside
- that a reload or a second tab returns to the kept evening, that a damaged save opens a lobby, and
  that no other button or key writes in the diary
- that the film fits a phone, by measuring two whole evenings at each of the four sizes in Chromium,
  in whatever fonts it has. A blind date's lobby, corner and marks are measured at those sizes too,
  as is a whole evening with the warnings on. test/text_size.py checks the size of the text
- that a press counts only in the shot where it began, by mouse, finger, Space, Enter and shortcut,
  whether the clock, a key or another tab ends the shot, and that a double click counts once
- the clock, the keys and the keepsakes

The sound is tested only for playing without an error. Nobody has listened to it.

## What the owner has settled

- **"Events in the story" are the evening's.** Your gestures bring most of them about, and can make a
  friend curious. The film alone changes nothing.
- **A reload keeps the evening.** Once the lights are dimmed, the address names the ticket. The
  browser keeps one evening, the latest played. Opening its address returns to the same shot, paused
  and with any gesture already made, or to the corner or the walk home. Any other address opens a
  lobby, as does a save that can't be read. "Another evening" and "Relive this one" discard it.
- **A press belongs to the shot in which it began.** A gesture is weighed against the shot that was on
  the screen when you began to press, or isn't made. When the clock ends a shot, a press that began
  before the cut does nothing, however long you hold it. Nor does one that begins in the first half
  second after it. That covers the gestures, moving on, and their keys, while pausing and the help
  still work. When you move on yourself, there's no such wait.
- **A double click counts once,** on a gesture, "Just watch" or "Next shot".
- **Hiding behind the film doesn't answer a big risk.** If their risk says a great deal, and they put
  your gesture down to the film, you've let it drop. They become 5 less sure, as if you'd sat still,
  and think of being left unanswered. The event happens once an evening, and comes before a shared
  laugh. An excused gesture after a mere hint is free.
- **Holding hands, nobody doubts an excused gesture.** It weighs what it always does. But in a shot
  that begins hand in hand, the caption and both monologues tell it as something shared.
- **Every thought is true to its moment,** and to how they felt then and on arriving. Someone who
  arrived curious or smitten, and is now only a friend, thinks as someone who hoped and has cooled. They
  never claim to have come as a friend, or seem surprised that it's a date. A thought that describes
  the scene fits it.
- **A squeeze is told as one.** In a shot that begins hand in hand, the row names it and whoever
  squeezed thinks of it, whatever its excuse. No thought there has a hand waiting or lying alone.
- **Sitting back with a perfect excuse is no refusal.** Both monologues make little of it. But if it
  drops a risk that said a great deal, they think of being left unanswered. If it lets go of their
  hand, they miss the hand, and don't take it for a no.
- **It fits a small phone, either way up.** At 320x568, 375x667, 667x375 and 844x390, every shot
  shows the scene's name and subtitle, both faces and hands, the caption, your nerve and all seven
  buttons, with no scrolling or overlap. Each gesture shows how much it says and what it costs.
  Buttons are at least 40 pixels each way, and text is at least 11.

## Blind dates

A blind date is a harder evening. Choose one in the lobby, or take the walk home's suggestion.

- **It has its own address.** `?ticket=2&blind=1` has ticket 2's film and a companion of its own,
  always the same, drawn with the usual odds. The ordinary ticket is a different evening, and tells
  nothing about them. Reloads, second tabs, "Another evening", "Relive this one" and a copied link all
  stay blind.
- **You aren't told their habit, or their manner.** Each manner is equally likely, whatever they feel.
  None changes their habit, how much they can take or what a gesture weighs.
  - *Straightforward* is how everyone is on an ordinary date.
  - *Affectionate*: even as a friend, they return every hint toward them that doesn't make them draw
    away.
  - *Guarded*: their guard is up while they're less than 30 sure, plus 30 for each time that they've
    drawn away. That's judged before your gesture counts. While it's up they return nothing, dare only
    perfectly excused gestures, and are warmed only by being given room. An event that's missed that
    way can still happen later.
- **There's a thirteenth ending.** If they're smitten and beside you at the corner with their guard
  up, asking gives Ask Me Again, which is no romance. Goodnight gives Ships in the Night, however sure
  they are.
- **The corner asks for your reading,** in place of its counts. It asks how they feel now, and recalls
  the first three gestures of their own that had less than a perfect excuse: meant, or only habit?
  You answer everything before you say your piece, and can change your answers only until then. A
  reload keeps them, and they never affect the ending.
- **The walk home marks it,** gives a score, and names the manner and the habit. The monologues are
  true to the manner, and a row says so if their guard came down or went back up in it.
- **The browser counts** the blind dates that you've finished, and those read without a mistake. Each
  blind ticket counts only the first time.

On either kind of date, varied play averages fewer than two repeated lines in a walk home.

## Warnings

The lobby of either kind of date has a checkbox, "Warn me before I go too far". It's off until you
tick it, and the browser remembers it.

- **Each gesture that risks making them draw away is marked** "might be too much", as the shot
  begins. A screen reader hears that with the button. A small screen shows just a warning triangle.
- **A gesture without a mark never makes them draw away.**
- **These are never marked:** a gesture that you can't make, a perfectly excused one, the one that
  they've just made, sitting back, giving them room, and a hint before anyone would mind it.
- **It's only advice.** A marked gesture takes one click or key, and costs what it did. The same moves
  give the same evening and the same walk home, with the warnings on or off.

## Decisions

- There are seven events, such as a shared laugh or being crowded, and the walk home names each one
  where it happened.
- How they feel about you is separate from how sure they are that you like them. Gestures move the
  second, and only events move the first.
- Ignoring a risk makes them less sure of you, but only cools them if their gesture said a great deal.
- Hand in hand, they stop pleading the film for their own gestures too. The buttons and the caption's
  tag still name each excuse, since it still sets the weight.
- A resumed shot has its full eight seconds again, which is no more than pausing gives you.
- Two tabs on the same ticket share one evening. A move in one shows in the other, and pauses it.
  A change of shot there drops a press that's under way here, but brings no half-second wait.
- A key that's held down is one press, so Enter on a button makes one move.
- If a move can't be saved, you're told once and the kept evening is dropped, since going back to an
  older save would take back a gesture. A save that nobody could have played counts as unreadable.
- Ticking "Make it a blind date" keeps the ticket's number, and is like opening the other address. So
  if that evening is the kept one, you return to it. "Try a blind date" draws a new ticket.
- A blind companion has a look of their own. Their name is drawn like anyone's, so one in twelve
  shares it with the ordinary ticket's.
- The help explains blind dates on any evening, and every walk home has their count.
- A save with answers that nobody could have given counts as unreadable. If nothing can be saved, two
  tabs can't keep up with each other, and each has its own answers.
- A mark mustn't tell you how they feel, so it goes only by what you've seen. It means that a mere
  friend would draw away, if they were as sure as your gestures could have made anyone. So hints are
  marked once that's 30, and an admirer may well welcome a marked gesture.
- Nothing is marked while you're holding hands, since nobody draws away then.
- Each row of the monologues has its shot's number, on either kind of date.
- Leaving your hand on the armrest is a gesture, and takes nerve. If you do nothing it creeps home.

## Limits

- For half a second after the clock ends a shot, a press on a gesture or on moving on does nothing.
  Nothing on the screen shows that wait.
- Only the kept evening is protected from other tabs and from Back, and "Another evening" discards it,
  whichever tab played it.
- Windows shorter than the four sizes may scroll, and a notice of a failed save may cover a button until
  it's dismissed.
- Sitting back costs its own weight, even where sitting still would cost more.

## The code

All of it is in site/src, apart from one script in test/.

| Where | What |
|-|-|
| rules/ | The game, with no vars or views. Start at gestures.stet, and then read mind.stet, evening.stet, sight.stet, warnings.stet, reading.stet and diary.stet |
| words/ | The captions and the monologues |
| art/, sound/ | The SVG pictures, and the score |
| views/ | The screens |
| cinema.stet, keepsakes.stet, keys.stet | The page's state, clock and kept evening, what else is saved, and the shortcuts |

The page uses Stet's look, icons, dialog, toasts, tooltips and shortcuts. It leaves out
extra/data_table, since the monologues are a story to read in order and a reading has at most four
marks, with nothing to sort, search or select.
