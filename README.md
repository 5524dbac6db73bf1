# The Shared Armrest

The Shared Armrest is a browser game about a first date at the movies. You sit beside someone as shy
as you are, and try to show that you like them with tiny gestures, such as a glance or a lean. A
gesture during a fright is safe and proves little, because the film excuses it. The same gesture in
silence says a great deal. On the walk home, you read what you were both thinking. An evening takes
about three minutes, and there are thirteen endings.

## How to start it

You need Stet, and Node 22.15 or later. Run this in the project's folder, and then open
http://127.0.0.1:8080.

    stet run --watch

Stet's pages are experimental, and this one has only been tried in Chromium.

## How to play

Press "Dim the lights" to start the film. It has twenty shots, and you can make one gesture in each,
by clicking its button or pressing its key. The button tells you what your excuse would be, how much
the gesture would say, and how much nerve it would take. You get nerve back by sitting a shot out.

| Key | What it does |
|-|-|
| 1 | Steal a glance |
| 2 | Reach for popcorn |
| 3 | Lean closer |
| 4 | Use the armrest, or leave your hand there |
| 5 | Turn your palm up |
| 6 | Sit back |
| Right arrow | Go on to the next shot |
| P | Pause, so that the film waits for you |

Watch your companion, who sends signals too, and who will draw away if you go too far too soon. After
the film you stand at the street corner, and ask for a second date, offer to be friends or say
goodnight. The "How to play" button in the top bar has more advice.

### An example

1. Open http://127.0.0.1:8080/?ticket=2, where your companion is Indy. Press "Dim the lights", and
   then P.
2. Press the right arrow three times. Shot 4 is a fright, and the caption says "Indy leans your way."
3. Press 3 to lean too. You see "Your shoulders almost touch. It could just be the film."
4. Press the right arrow, and then 3 again. Shot 5 is a silence, so you have no excuse, and you see
   "Indy draws away."
5. Press the right arrow until the film ends, and choose "Ask for a second date". The ending is A
   Definite Maybe, and you learn that "Indy arrived smitten, and left curious." In the row for shot 5,
   Indy thinks "I can't. Not that fast."

## The rules: what is proved, and what is only tested

This command checks them all:

    stet prove --thorough && stet test --thorough --scripts

A rule that's **proved** holds for every film, companion and order of play. One that's **only tested**
has been tried on examples. The proofs have three limits:

- They cover what the game works out. That the page draws it, saves it and hands it the right moves is
  only tested, mainly by playing 58 whole evenings on the page and by the rules together.
- They cover the risks (see below) that the game spots. It's proved to count no unmeant or perfectly
  excused gesture as one, and to miss none in silence. Spotting them in other scenes is only tested.
- They say nothing of a step that crashes or never ends. An index or a sum that the compiler can't
  prove safe is checked at run time.

Your companion has a *warmth*, which makes them a friend, curious, or smitten (an *admirer*).
Separately, they're from 0 to 100 *sure* that you like them. They have a *habit*, a gesture that they
make for reasons of their own. They take a *risk* when they mean a gesture that has less than a perfect
excuse, and you aren't holding hands. It's a *big risk* if the gesture says a great deal.

### Gestures and excuses

Proved:
- How they react, and how much surer they become, go by the scene that's on the screen at that moment.
  A better excuse never makes a gesture more telling, or likelier to make them draw away.
- They put a move toward them down to the film only if its excuse is perfect, and no number of such
  gestures takes them past wondering whether you like them.
- In a fright, no gesture costs nerve, cools them or makes them draw away, and no move toward them
  makes them less sure.
- In silence, a move toward them counts for at least twice as much as any can in a fright, until
  they're as sure as they can be. One is enough to set them wondering.
- A change of shot never makes them surer. It makes them less sure, by 5, only if you ignored a risk.
- If they take a big risk and put your answer down to the film, you've *dodged* it. They become 5 less
  sure every time, as if you'd sat still. An excused gesture after a mere hint costs nothing.
- While they're beside you and it's your move, you can lean in any fright, and with two nerve you can
  glance or lean in any scene.

Only tested:
- Every film has scares, jokes, dull stretches and silences.
- Leaving your hand on the armrest is a gesture, and takes nerve. If you do nothing, it creeps home.
- Sitting back costs its own weight, even where sitting still would cost more.
- Patient play does better than hiding or barging in, with simulated players.

### Their feelings

There are seven *events*, such as a shared laugh or being crowded. They're the evening's and not the
film's, and can make a friend curious.

Proved:
- Their warmth is what they arrived with plus the events so far, and their feeling goes by that alone.
  Nothing alters who they are, or rewrites an earlier shot.
- Warmth falls only when you make them draw away, or when you ignore, sit back from or dodge a big risk.
  If neither of you does anything, it doesn't change.
- Each event fits what happened in its shot, and only overstepping counts more than once. So someone
  who came as a friend never leaves smitten.
- If an event that hasn't happened before fits a shot, that shot has an event. A dodge is that event,
  ahead of anything that you share, unless you've let a risk drop before.

Which event is named when several others fit is only tested.

### Drawing away

Proved:
- Other things being equal, a friend can take no more without drawing away than someone curious, who
  can take no more than an admirer. Once they're a little at ease, each can take less than the next.
- They never draw away from a gesture that they made themselves in the same shot, or while you're
  holding hands.
- Drawing away widens the gap between you. All that you can do then is give them room, or nothing.
  Neither moves them, narrows the gap or brings them back any sooner.
- They stay away for at least two changes of shot if they were smitten and three if not, and two more
  for each time that it has happened before.
- In the figures that the seats are drawn from, a wider gap between your postures always slides and
  tips you farther apart. So leaning can't make up for their drawing away.

The exact figures for how much they can take are only tested. So is that the pictures agree with the
gap, by working out where the hands land and measuring the faces in Chromium.

### Their signals, and their secret

Proved:
- If they open a shot with a gesture that isn't their habit and has no perfect excuse, they mean it.
  They never mean one while they're only a friend. Returning a gesture of yours is another matter.
- The gesture that's recorded is the one that they chose, and their pose shows it as the shot begins.
- Each shot has a roll of a hundred-sided die, made before the film. If they're beside you and dare any
  gesture, someone curious means one on 45 of its sides, and an admirer on 60. Both always dare to lean
  in a fright.
- The film and the corner are drawn from a `Sight`, which is what you can see from your seat. It's true
  to the evening, and is the same for any two companions who have acted alike, whatever each feels or
  means. On a blind date, that's whatever their habit and manner are, too.

The compiler keeps the evening itself private to cinema.stet, and package.stet stops a view from making
it again from its ticket. The walk home can only be given an evening that's over, which is checked each
time. That the page names no feeling or manner before then is only tested, as are the captions and the
exact figures for how much they dare.

### Blind dates

A blind date is a harder evening, where you aren't told their habit or their *manner*. Choose one in
the lobby, or from the walk home. The help explains them on any evening. Names are drawn at random, so
one blind companion in twelve shares theirs with the ordinary ticket's.

Proved:
- On an ordinary date, everyone is *straightforward*, and returns a gesture only if they like you.
- Someone *affectionate* returns every hint toward them that doesn't make them draw away, even as a
  friend. That's all that any friend returns.
- Someone *guarded* has their guard up while they're less than 30 sure, plus 30 for each time that
  they've drawn away. That's judged before your gesture counts. While it's up they return nothing, take
  no hand, mean only perfectly excused gestures, and are warmed only by being given room.
- At any one moment, manner changes neither what a gesture weighs nor whether it makes them draw away.
  Over an evening it can, since someone guarded may miss being warmed.
- The corner asks for your *reading*: how they feel now, and whether they meant each of the first three
  gestures that they opened a shot with and had no perfect excuse for. The questions go by the `Sight`
  alone.
- Each answer is marked by what was really so, and a gesture that's marked as only habit really is
  their habit. A reading is free of mistakes only if every answer matches.
- Your answers never affect the evening or its ending. Once you've said your piece, neither it nor
  they can change.

Only tested:
- A blind ticket has the ordinary ticket's film, and a companion with a look of their own. They're
  drawn with the usual odds, whatever the ordinary one is like, and each manner is equally likely.
- An event that's missed behind their guard can still happen later.
- You can't say your piece with a question left. The walk home gives your score, and names the manner
  and the habit.
- Every walk home counts the blind dates that you've finished, and those that you read without a
  mistake. Each blind ticket counts only the first time.

### Warnings

If you tick "Warn me before I go too far" in the lobby, some gestures carry the warning "might be too
much" as a shot begins. It means that a mere friend would draw away, if they were as sure as your
gestures could have made anyone. So an admirer may well welcome such a gesture.

Proved:
- A gesture without a warning never makes them draw away.
- There's no warning on a gesture that you can't make, a perfectly excused one, the one that they've
  just made, sitting back or giving them room, or on any while you're holding hands. Any other has one
  exactly when it says a great deal, or your earlier gestures could have made someone 30 sure.
- The warnings go by the `Sight` alone, so they give nothing away.

package.stet lets only the lobby and the gestures' buttons read whether the warnings are on.

Only tested:
- They're off until you ask for them, and are only advice. A gesture takes the same press and the same
  nerve, and the same moves give the same walk home.
- Beside someone who has only ever been a friend, every warning is deserved.
- A screen reader hears a warning with its button. A small screen shows just a triangle.

### Endings

Proved:
- If they're away in the last shot, they're still away outside. Whatever you say, the ending is Room
  to Breathe, and you're given the widest spacing in the street.
- If they only want a friend, nothing that you say gives a romance or a close spacing.
- No ending is a romance while their guard is up. Asking gives Ask Me Again exactly when they're
  smitten, beside you and have their guard up, and goodnight then gives Ships in the Night. Any other
  admirer who's beside you says yes.
- An ending that's written for a friend, for someone curious or for an admirer goes only to such a
  person. You only walk home hand in hand if you were holding hands, and they're smitten.

On an ordinary date, the corner reminds you how often they did each thing. Those counts are only tested.

### The walk home

Each shot has a numbered row, with both your thoughts, any event and any change in their guard. A
thought is picked from lists of lines. Which lists it comes from is proved, but their words are only
tested.

Proved:
- Your lists go only by what you could see. Theirs go by how they arrived, and by what they really
  felt, meant or did in that shot.
- They always say what they made of your gesture, and why they made their own. Where a habit and the
  film would both explain it, they may give either.
- In a shot that begins hand in hand, you both think of your excused move toward them as shared, and
  they don't plead the film for a gesture that they mean. Whoever squeezes thinks of the squeeze,
  whatever its excuse.
- If you sit back from someone beside you with a perfect excuse, you both make little of it. If that
  lets go of their hand, they miss the hand, and don't take it for a no. But if it drops a big risk,
  they think of being left unanswered, as they do after a dodge.
- Only someone who likes you and has their guard up thinks of holding back. They do whenever they go
  still at a gesture of yours. They also do in a shot that you sit out, unless they're away, just back
  or holding your hand, or made a gesture that meant nothing.
- The figures for the chart of their feelings begin and end at the true ones, and move only at events.
  Those for how sure they were, and for where their guard came down or went back up, are true too.
- The verdict on what they believed follows how sure they ended up. It's "had no idea" only if they
  never wondered, and never took a move toward them as meant.

Only tested:
- Every thought is true to its moment. Someone who came hoping and is now only a friend thinks as
  someone who has cooled. They never claim to have come as a friend, or seem surprised that it's a date.
  A thought that describes the scene fits it. Hand in hand, nobody doubts an excused gesture, and no
  hand is waiting or lying alone. The tests search every line that 3,000 evenings could draw on for
  telltale words, so a line that's false in other words would pass.
- The row names a squeeze, and the one who is squeezed keeps their usual lines.
- Hand in hand, the caption tells an excused gesture as shared. The buttons and the caption's tag still
  name each excuse, since it still sets the weight.
- Varied play averages fewer than two repeated lines in a walk home. The tests ask for fewer than one,
  in each of six styles of play.

A limit: thoughts don't know where a hand lay before the shot, so "Armrest's free. Mine." can come
while yours is on it.

### The clock, and when a press counts

These are only tested, by mouse, finger and keyboard:
- The first shot waits for you, and the rest last eight seconds each. A late gesture leaves time to see
  how it was taken. The film also waits while the help is open or its tab is hidden.
- A press belongs to the shot in which it began. If the shot ends first, whether by the clock, a key or
  another tab, the press does nothing.
- For half a second after the clock ends a shot, a new press on a gesture or on moving on does nothing,
  though pausing and the help still work. Nothing on the screen shows that wait. There's none when you
  move on yourself, or when another tab changes the shot, since this tab can't tell what changed it.
- A double click counts once, and so does a key that's held down.

### Tickets, reloads and other tabs

It's proved that the evening is worked out from a diary of your moves. Each entry is just one gesture
or one change of shot, none takes back a gesture, and the diary's saved text reads back exactly.

Only tested:
- A ticket, from 1 to 99,999, always gives the same film and companion, and the page follows the one in
  its address. An address without one gets a random ticket, which it names once the lights are dimmed.
- Adding `&blind=1` gives the ticket's blind date, which is a different evening. Reloads, a copied link,
  "Another evening" and "Relive this one" all stay blind. Ticking "Make it a blind date" is like opening
  that address, and "Try a blind date" draws a new ticket.
- The browser keeps one evening, the latest played. Its address returns to the same shot, paused, with
  its full time and any gesture already made, or to the corner and your answers, or to the walk home.
  Any other address opens a lobby, as does a save that can't be read or that nobody could have played.
- "Another evening" and "Relive this one" discard the kept evening, whichever tab played it.
- Two tabs on the same ticket share one evening. A move in one shows in the other, and pauses it. Only
  the kept evening is protected from other tabs and from Back.
- If a move can't be saved, you're told once and the kept evening is dropped, since going back to an
  older save would take back a gesture. Two tabs then go their own ways.
- Nothing but a move, the clock or your words at the corner writes in the diary.
- The browser also remembers your endings, your blind dates, your look, and whether the sound and the
  warnings are on.

### Phones and sound

The fit is only tested, in Chromium and in whatever fonts it has. At 320x568, 375x667, 667x375 and
844x390, every shot shows the scene's name and subtitle, both faces and hands, the caption, your nerve
and all seven buttons, with no scrolling or overlap. Each gesture shows how much it says and what it
costs. Buttons are at least 40 pixels each way, and text is at least 11. A shorter window may scroll,
and the notice of a failed save may cover a button until it's dismissed.

The sound is tested only for playing without an error. Nobody has listened to it.

## The code

The code is in site/src, with its tests beside it. test/text_size.py measures the built page's text.

| Where | What |
|-|-|
| rules/ | The game, with no vars or views. Start at gestures.stet, and then read mind.stet, evening.stet, sight.stet, warnings.stet, reading.stet and diary.stet |
| words/ | The captions and the monologues. fitting_lines.stet chooses the lists for a shot |
| cinema.stet | Tonight's evening, and the moves that change it |
| projector.stet, presses.stet, keys.stet | The clock, when a press counts, and the shortcuts |
| tickets.stet, kept_evening.stet, keepsakes.stet | The address, the saved evening, and all else that's saved |
| views/, art/, sound/ | The screens, the SVG pictures and the music |
| visitor.tests, rules/helpers.tests | The steps that the tests share |

A kept evening is replayed by today's rules, so rules/diary.tests checks that 500 ordinary dates match
a recorded fingerprint. Spec functions, the claims' figures and the tests' own models repeat the code
on purpose, so keep them apart from it.

The page uses Stet's look, icons, dialog, toasts, tooltips and shortcuts. It leaves out
extra/data_table, since the monologues are a story to read in order and a reading has at most four
marks, with nothing to sort, search or select.
