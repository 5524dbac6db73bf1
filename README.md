# The Shared Armrest

Get through a first date at the movies using tiny gestures. Two shy people sit beneath a generated
film of twenty shots. In each shot you may glance, reach for the popcorn, lean, use the armrest,
leave your hand there, turn it palm up, or sit back. A gesture in a fright is safe and proves
little, and the same one in silence says a great deal. Your companion reads you, and sends signals
too. Afterward you say your piece, and the walk home shows both inner monologues side by side.

Click a gesture or press 1 to 6. The right arrow moves on, and P makes the film wait for you. An
evening takes about three minutes, and there are twelve endings. An address with `?ticket=2` always
gives the same film and the same companion. The browser keeps the endings that you've found, your
look and whether the sound is on. A reload abandons the evening.

It's written in Stet, whose pages are experimental, and has only been tried in Chromium.

    stet run --watch    # serves it at http://127.0.0.1:8080, and needs Node 22.15 or later
    stet prove --thorough && stet test --thorough --scripts

## The rules that it keeps

These are proved, for every film, companion and order of play.

**Each gesture is weighed against its excuse.**
- How your companion reacts, and how much surer of you they become, are worked out from the scene
  that's on the screen at that moment. A better excuse never makes a gesture riskier or more telling.
- In a fright, no gesture costs nerve, cools their feelings or makes them draw away. No number of
  perfectly excused gestures takes them past wondering whether you like them.
- In silence, every move toward them counts for at least twice as much as any move can in a
  fright, until they're as sure as they can be.
- They never draw away from a gesture that they have just made themselves.

**Their feelings are set before the film, and change only through events.**
- Their warmth is what they arrived with, plus the events so far. No gesture or change of shot
  alters who they are or rewrites an earlier shot.
- It falls only when you make them draw away, or when you ignore or sit back from a risk that they
  took. If neither of you does anything, it doesn't change.
- The figures for the chart of their feelings begin and end at the true ones, and move only at events.

**When they draw away, you can't close the gap.**
- All that you can do is give them room, or nothing. Neither moves them, narrows the gap or brings
  them back any sooner.
- If they're still away at the end, or only want a friend, nothing that you say gives a romantic ending.

**They can be read.** When they choose a gesture that isn't their habit and has no perfect excuse,
they mean it. They never choose to mean one while they're only a friend.

These are only tested:
- which warming event a shot amounts to, and that each counts once
- that every film has its scares, jokes, dull stretches and silences
- that, over a whole evening, what they choose is what you see
- that a ticket always gives the same evening
- that patient play does better than hiding or barging in, with simulated players
- all that's drawn and written: buttons, captions, poses, charts, counts and monologues
- the clock, the keys, saving, and fitting on a phone

The sound is tested only for playing without an error. Nobody has listened to it.

## Decisions

- "Events in the story" means the story of the evening. There are seven, such as a shared laugh or
  being crowded, and the walk home names each one where it happened.
- How they feel about you is separate from how sure they are that you like them. Gestures move the
  second, and only events move the first.
- Leaving your hand on the armrest is a gesture, and takes nerve. If you do nothing it creeps home.

## The code

All of it is in site/src.

| Where | What |
|-|-|
| rules/ | The game, with no vars or views. Start at gestures.stet, and then read mind.stet and evening.stet |
| words/ | The captions and the monologues |
| art/, sound/ | The SVG pictures, and the score |
| views/ | The screens |
| cinema.stet, keepsakes.stet, keys.stet | The page's state and clock, what's saved, and the shortcuts |

The page uses Stet's look, icons, dialog, toasts and shortcuts. It leaves out extra/data_table,
since the monologues are a story to read in order, with nothing to sort, search or select.
