// Lines for your companion's monologue. Each function gives some to choose from. `feeling` is
// theirs in the shot, and `arrived` is how they felt before the film.
import ../rules/companion { Habit }
import ../rules/gestures { Gesture, Says, Scene }
import ../rules/mind { Feeling, Reaction }

pub fn meaning_it(gesture: Gesture, says: Says) -> List<Text> {
  match (gesture, says) {
    (:glance, :little) => [
      "I've missed the joke. I wanted to see you get it.",
      "A look, while looks are free.",
      "Everyone's distracted. Quick, your face.",
      "The screen is only my second favorite thing to watch.",
    ]
    (:glance, _) => [
      "I'm going to look at you, and not have a reason.",
      "One look. All right, a long one.",
      "You're better than the film.",
      "Caught looking. That was the idea.",
      "I'm checking that you're as nice as I thought. Yes.",
      "Eyes, we talked about this. Oh, go on.",
      "This look has your name on it.",
    ]
    (:popcorn, :little) => [
      "I'm not hungry. The tub is just near your hand.",
      "If I reach slowly, we might collide.",
      "I've had plenty. I'm only here for the traffic.",
    ]
    (:popcorn, _) => [
      "I'll leave my hand in the popcorn, as bait.",
      "That's my third go at one kernel. Take the hint.",
      "I'm not even pretending to pick a piece.",
      "Meet me by the unpopped ones.",
    ]
    (:lean, :little) => [
      "I saw that scare coming a mile off. Eek, and so on.",
      "I'm not scared. Don't tell anyone.",
      "Oh no, how terrifying, here is my shoulder.",
      "Best acting in the building, and it's mine.",
    ]
    (:lean, _) => [
      "I'm leaning, and it isn't the film.",
      "An inch your way. It's all I've got.",
      "If you ask, I dropped something.",
      "My shoulder has gone on ahead without me.",
      "I'm tilting on purpose. Please do the geometry.",
      "A bit nearer. I like it better here.",
    ]
    (:rest, :little) => [
      "Armrest, quick, while it looks like panic.",
      "I've been planning this reflex for ten minutes.",
      "A grab for safety, carefully aimed.",
    ]
    (:rest, _) => [
      "I'll leave my hand here, where you could find it.",
      "One hand, armrest, apparently by accident.",
      "There's room on here for two. I've measured.",
      "I've left you exactly half. It's an invitation.",
    ]
    (:linger, :little) => [
      "I'm keeping my hand here, and blaming the monster.",
      "Paralyzed with fear. Conveniently.",
      "Still very frightened. Might be for some time.",
    ]
    (:linger, _) => [
      "I could move my hand now. I'm not going to.",
      "Please notice that I haven't moved.",
      "Staying. This is me, staying.",
      "It's stopped being an accident by now.",
      "My hand is waiting for someone. It's you.",
    ]
    // An open hand. They never begin a shot by sitting back.
    (:offer | :sit_back, _) => [
      "Palm up. Oh help. Palm up.",
      "Here's my hand. I can't be any clearer without a sign.",
    ]
  }
}

// You're holding hands, and they either squeeze yours or have an excuse that they've no use for.
pub fn meaning_it_together(gesture: Gesture) -> List<Text> {
  match gesture {
    :glance => [
      "I want to watch you laugh, so I will.",
      "There's that face.",
      "I like being allowed to look.",
    ]
    :lean => [
      "Your shoulder is the safest place in here.",
      "Coming over. Make room.",
      "This is my spot now.",
    ]
    // A squeeze, which is `:linger`. A hand that's held can't make the others, short of letting go.
    :linger | :popcorn | :rest | :offer | :sit_back => [
      "I've got your hand, and I'm squeezing it. I'm right here.",
      "I'm squeezing your hand, and I hope you can tell why.",
      "That squeeze was for you. Your hand can pass it on.",
      "Your hand is in mine, so I may as well squeeze it.",
      "One squeeze, to check that it's really your hand.",
      "I can't say it in here, so I'm squeezing it into your hand.",
      "Your hand is so warm. Have a squeeze.",
      "I'm holding your hand, and it isn't enough. Squeeze.",
      "A squeeze for your hand, and the rest of you can share it.",
      "I know your hand by heart now. I'll squeeze it all the same.",
    ]
  }
}

pub fn by_habit(habit: Habit) -> List<Text> {
  match habit {
    :hungry => [
      "So hungry. I'd eat the tub.",
      "Is there any left? There's some left.",
      "I should have had dinner.",
      "Salt. Wonderful salt.",
      "Lunch was a very long time ago.",
      "One more handful, and then one more.",
      "Does popcorn count as a vegetable?",
    ]
    :lopsided => [
      "That man's head is a listed building.",
      "If I lean, I can see nearly half the screen.",
      "Did he just get taller?",
      "Lean. Ah, there's the film.",
      "I'm watching this through the gap by his ear.",
      "Sir, must you have so much neck?",
    ]
    :sprawling => [
      "Armrest's free. Mine.",
      "Never leave an armrest undefended.",
      "My arm lives here now.",
      "My brothers would be proud.",
      "Elbow out, before anyone else's is.",
      "Territory secured. Old habits.",
    ]
    :anxious_host => [
      "Are you hating it? You're hating it.",
      "The reviews were good. Check their face.",
      "Please don't be asleep.",
      "I'm never choosing the film again.",
      "Was that a sigh? I should have picked the musical.",
      "Still awake. Still here. Phew.",
      "It gets better, I promise. Does it show on your face?",
    ]
  }
}

// The film really did make them do it.
pub fn by_reflex(scene: Scene) -> List<Text> {
  match scene {
    :fright => [
      "AAAH.",
      "No no no no no.",
      "I have left my body.",
      "WHY would you open that?",
      "I think I've swallowed my own scarf.",
    ]
    :joke => [
      "Ha! Did you see that?",
      "Oh, that's so stupid. I love it.",
      "Tell me you saw that.",
      "I just snorted. Did you hear me snort?",
    ]
    :chase => ["Go, go, GO!", "Faster, you fools!", "Left! Go left! Hold on!"]
    // A dull stretch. The other three cause no reflex.
    :dull | :suspense | :romance | :silence => [
      "Bored. Popcorn.",
      "I'll eat until something happens.",
      "Chewing is at least an event.",
      "This is what popcorn was invented for.",
    ]
  }
}

// What they make of your gesture.
pub fn reacting(reaction: Reaction, feeling: Feeling, arrived: Feeling) -> List<Text> {
  came_hoping = arrived != :friendly
  match (reaction, feeling) {
    (:excused, :friendly) if came_hoping => [
      "That was only the film, and I don't mind that anymore.",
      "An hour ago I'd have wished that was for me.",
      "Earlier I'd have gone over that for clues.",
      "I'd hoped to feel more by now. It's just two people at a film.",
      "No flutter. There was one when we sat down.",
      "Just the film. It's restful, not hoping.",
      "I'm not keeping count of those anymore.",
      "You're decent company, even with the spark gone.",
      "I came in hoping for signs. Now I'm glad that wasn't one.",
      "That's only the picture, and I've cooled enough to see it.",
      "Odd. Earlier, that would have made my evening.",
      "I'd hoped for more than a film. A film will do.",
    ]
    (:excused, :friendly) => [
      "You're really into this film.",
      "Nice that you're enjoying it.",
      "You're good company at these things.",
      "Same, honestly.",
      "Ha, you as well.",
      "It's more fun with someone who joins in.",
      "You fidget about as much as I do.",
      "Glad I'm not the only one.",
      "This one's really getting to you, isn't it?",
      "Good audience, you are.",
      "I knew you'd be the right friend for this.",
      "Yep. It's that sort of picture.",
    ]
    (:excused, :curious) => [
      "You moved, but so did the whole row.",
      "That was the film. Probably.",
      "Can't count that one.",
      "No evidence either way.",
      "That had a perfectly good explanation. Pity.",
      "I'd need to see that without the soundtrack.",
      "Could be me. Could be the plot.",
      "I won't build anything on that.",
      "A control experiment would help.",
      "The film gets the credit for that one.",
      "Nice, but it tells me nothing.",
      "Still no data.",
    ]
    (:excused, :smitten) => [
      "I wish you'd meant that.",
      "That was only the film. I'm keeping it anyway.",
      "Don't get excited. Anyone would have done that.",
      "Do that again when there's no reason to.",
      "I'm jealous of a film.",
      "It wasn't for me. I'll pretend for a second.",
      "You'd have done that next to anyone, and I still went pink.",
      "Heart, sit down. That was the screenplay.",
      "So near, and so entirely explicable.",
      "I'll take accidents. I'll take anything.",
      "That meant nothing, and I'll remember it forever.",
      "If only I were the reason.",
    ]
    (:noticed, :friendly) if came_hoping => [
      "That was for me. An hour ago I'd have been glad.",
      "I came hoping for that, and now I don't want it.",
      "You meant that. I'm sorry, I've cooled.",
      "Earlier, that would have worked on me.",
      "I looked for the spark just then. It's gone out.",
      "I'd hoped this date would go somewhere. I've stopped.",
      "That's sweet, and it doesn't reach me anymore.",
      "How do you say “not anymore” with an elbow?",
    ]
    (:noticed, :friendly) => [
      "Hang on. Is this a DATE date?",
      "Oh dear. I think that was for me.",
      "I hope I'm imagining that.",
      "How do you say “as friends” with an elbow?",
      "Eyes on the screen, and hope that it passes.",
      "Did I give the wrong idea? When?",
      "That was more than matey.",
      "I'm going to need a kind sentence for later.",
    ]
    (:noticed, :curious) => [
      "That wasn't the film. Do I mind? I don't think I mind.",
      "Oh. Give me a minute with that.",
      "Interesting. Not too fast, though.",
      "You meant that. Let me catch up.",
      "So that's how it is. Let me think.",
      "That was deliberate. I'm not running, you'll notice.",
      "Well, that's a piece of evidence.",
    ]
    (:noticed, :smitten) => [
      "That was on purpose! I've forgotten how to move.",
      "I want to answer, and my body has resigned.",
      "You meant that. Breathe. Breathe.",
      "Yes, but slowly, or I'll bolt.",
      "That was for me. For ME. Stay upright.",
      "Brain's gone. Back shortly.",
    ]
    (:returned, :smitten) => [
      "You meant that. So do I.",
      "Yes. That. Me too.",
      "If this is a mistake, we're both making it.",
      "I'm going to remember this bit.",
      "Oh, thank goodness.",
      "Again. Do that again.",
      if arrived == :smitten {
        "I've been wanting to do this since the trailers."
      } else {
        "I didn't know that I'd want this so much."
      },
      "Look at us, communicating.",
      "Here's yours back, with interest.",
      "I can't stop my face.",
      "Whatever you're asking, the answer's the same.",
      "It's happening. Don't jinx it.",
      "I'd follow you anywhere, two inches at a time.",
    ]
    (:returned, :friendly) if came_hoping => [
      "Back at you. Only as a friend, now that I've cooled.",
      "Earlier I'd have meant more than friendship by this.",
      "I'd hoped for more, but I can still be friendly.",
      "The spark's gone. Being friendly hasn't.",
      "Here's one back, pal. An hour ago I wouldn't have said pal.",
      "I can answer as a friend, now that I'm not hoping.",
      "It isn't romance anymore, so have a friendly one.",
      "I came hoping for a sweetheart, and I'll settle for a friend.",
      "That's the friendly kind. I don't have the other kind anymore.",
      "Friends, then. It's not what I pictured when we sat down.",
    ]
    (:returned, :friendly) => [
      "Right back at you, pal.",
      "It's only friendly to answer.",
      "I'm like this with all my friends.",
      "Aw. It's good to have a new friend.",
      "You too, buddy!",
      "I do this with my sister, and my postman, and most dogs.",
      "Friends don't leave friends hanging.",
      "How nice, a friend who's as soppy as I am.",
      "Hello to you too, chum.",
      "No harm in being friendly.",
    ]
    (:returned, :curious) => [
      "All right. Let's see what happens if I do this.",
      "Huh. I liked that.",
      "I seem to be answering.",
      "Go on, then.",
      "One good turn deserves another.",
      "That came more easily than I expected.",
      "I'll meet you halfway, and see how halfway feels.",
      "Well, well. Look at me.",
      "This is getting interesting.",
    ]
    (:took_hand, _) => ["There you are.", "Yes. That's where it goes."]
    (:drew_away, :friendly) if came_hoping => [
      "I came hoping for this, and I don't want it anymore.",
      "No. Earlier, maybe. Not now.",
      "I've cooled, and this is the only way I can say so.",
      "Please stop. Whatever I'd hoped for, it's gone.",
    ]
    (:drew_away, :friendly) => [
      "Oh. No. I like you, but not like that.",
      "I need to be clear, and this is the only way I can.",
      "Please stop. I'd like to just watch.",
      "That's not what I came for. Sorry.",
    ]
    (:drew_away, :curious) if arrived == :smitten => [
      "Too fast. I was so sure of you, and now I'm not.",
      "That's more than I'm ready for.",
      "Whoa. I was already having second thoughts.",
    ]
    (:drew_away, :curious) => [
      "Too fast. I hadn't decided.",
      "That's more than I'm ready for.",
      "Whoa. I was still reading the menu.",
    ]
    (:drew_away, :smitten) => [
      "Too much, too soon. I like you, and I still need room.",
      "I can't. Not that fast.",
      "I wanted that, but not all at once.",
    ]
    (:let_go, :friendly) if came_hoping => [
      "An hour ago that would have stung.",
      "Good. I don't want you closer anymore.",
      "That's about the right distance, now that I've cooled.",
      "I'd hoped we'd end up nearer than this. Never mind.",
      "Two seats. I was hoping for one and a half, once.",
      "Earlier I'd have missed you. Now it's just elbow room.",
    ]
    (:let_go, :friendly) => [
      "Good. Elbow room.",
      "That's comfortable.",
      "Ah, we can both spread out.",
      "Back to normal. Lovely.",
      "Just two pals in two seats.",
      "That suits me fine.",
    ]
    (:let_go, _) => [
      "Oh. You've gone.",
      "Was it something I didn't say?",
      "Did I get that wrong?",
      "I didn't mind, you know.",
      "That's a bit more room than I wanted.",
      "Right. Sitting properly. Both of us.",
      "I suppose that's an answer.",
      "It's drafty all of a sudden.",
    ]
    (:relieved, _) => [
      "You backed off without being asked. Thank you.",
      "You're letting me be. That helps.",
      "No sulking, either. I noticed.",
      "That's better. I can hear myself think.",
      "You understood, and I didn't have to say it.",
      "Room. Good. That was kind.",
    ]
  }
}

// They like you, and know that you meant your gesture, but their guard is up.
pub fn not_answering(feeling: Feeling) -> List<Text> {
  match feeling {
    :smitten => [
      "I want to answer so badly. I'm holding back until I'm sure.",
      "Everything in me says yes, and I'm not letting it out.",
      "I felt that. You mustn't see how much.",
      "Keep going. Please. I can't answer yet.",
      "I've been wrong about this before, so I'm holding still.",
      "That nearly got over the wall.",
      "If I answer, there's no taking it back. Hold on.",
      "I'm saving my answer until it's safe. It's a very big answer.",
      "Inside, I've already done it back. Outside has to wait.",
      "Don't give up on me. I'm only holding back.",
      "My face is doing nothing. It's taking all my strength.",
      "I adore you, and you're getting a statue. Sorry.",
    ]
    // Someone curious. A friend has nothing to hold back.
    :curious | :friendly => [
      "I liked that. I'm holding back all the same.",
      "I could answer. I'd rather be surer first.",
      "Noted, and rather welcome. You won't see that yet.",
      "Part of me wants to do it back. That part can wait.",
      "Nice. Not that I'm going to show it.",
      "I'm interested, and I'm keeping it to myself.",
      "It takes more than one of those to get my guard down.",
      "I don't answer until I know what I'm answering.",
      "That was sweet. Stay behind the wall, though.",
      "I very nearly let you see that I liked it.",
      "Tempting. I'll hold back a little longer.",
      "I'm not saying no. I'm just not saying.",
    ]
  }
}

// They like you and their guard is up, and you've done nothing for them to answer.
pub fn holding_back(feeling: Feeling) -> List<Text> {
  match feeling {
    :smitten => [
      "I like you far too much to let it show.",
      "I'm holding back so hard that my teeth hurt.",
      "Give nothing away. There's so much to give away.",
      "From outside I probably look bored. Good. Awful, but good.",
      "Last time I went first, I had to change bus routes. So I wait.",
      "There's a brass band in here, and I've shut all the windows.",
      "You'd have to be very clear before I let you see any of this.",
      "I could reach you from here. I'm not going to let myself.",
      "Guard up. Heart going like a tumble dryer.",
      "I'll hide it a little longer. It's getting too big to hide.",
      "Please don't take my word for it. My word is nothing at all.",
      "I built this wall myself, and I'm peering over it at you.",
      "If I were sure of you, I'd be a completely different person.",
      "I want to, and I won't. That's the whole evening so far.",
      "Keep it in. Keep all of it in.",
      "I'm mad about you, under strict conditions of secrecy.",
    ]
    // Someone curious. A friend has nothing to hold back.
    :curious | :friendly => [
      "I might like you. I'm holding that back for now.",
      "I'm keeping my cards close. They're not bad cards.",
      "There's something here. I won't be the one to point at it.",
      "I never show interest until I've seen some.",
      "I'm more curious than I look. I'm careful to be.",
      "The door's on the chain, but I am standing behind it.",
      "I could let you see that I'm wondering. Not yet.",
      "Hold back. See what happens without me.",
      "I'd warm to you, if I let myself near the fire.",
      "Guard up, for now. It's nothing that you did.",
      "It's safer to seem as if I only care about the film.",
      "I'm a little bit interested, and a lot cautious.",
      "Convince me, and I might come out from behind this.",
      "I like this more than I'm letting on.",
      "I've caught myself hoping. Back in the box.",
      "I'll risk something when I know it isn't a risk.",
    ]
  }
}

// What they make of an excused gesture while you're holding hands.
pub const sharing: List<Text> = [
  "I felt that all the way up my arm. Me too.",
  "We're in this one together.",
  "I know. I've got you.",
  "So this is how we watch things now. Good.",
  "Still here. Still yours.",
  "It's nicer with two.",
]

// You sat back with a perfect excuse, so they make little of it, whatever they feel.
pub fn shrugging_it_off(scene: Scene) -> List<Text> {
  match scene {
    :fright => [
      "That one blew you right back. I can't blame you.",
      "You recoiled. So did half the row.",
      "That was the scare, and nothing to do with me.",
      "Some people jump forward. You jump back.",
      "Flattened by a fright. It happens.",
    ]
    // A dull stretch. The others are no perfect excuse for sitting back.
    :dull | :suspense | :chase | :joke | :romance | :silence => [
      "Having a stretch. It's that sort of scene.",
      "You're only shifting about. These seats ask for it.",
      "Anyone would slump, at this bit.",
      "You're just getting comfortable.",
      "A fidget, that's all. The film has earned it.",
    ]
  }
}

// The same, when it takes your hand out of theirs.
pub const missing_your_hand: List<Text> = [
  "I miss your hand already, but I know that it wasn't about me.",
  "You needed your hand back for a moment. That's allowed.",
  "I liked having your hand. I expect I'll have it again.",
  "It's chilly without your hand. Still, people do have to move.",
]

// They meant something, and you did nothing that they could take for an answer.
pub fn unanswered(says: Says) -> List<Text> {
  match says {
    :little => [
      "And of course you think it was the film.",
      "Too well disguised.",
      "You'll never know.",
      "I hid that so well that it didn't arrive.",
      "A message in invisible ink. Well done, me.",
      "No reply, but then I didn't sign it.",
      "That's the trouble with a good alibi.",
      "Maybe next time I'll do it where you can tell.",
    ]
    :hint => [
      "Nothing. Maybe you missed it.",
      "No? Never mind.",
      "Hello? Anyone?",
      "I'll put that one down to bad lighting.",
      "Was that too small? It felt enormous.",
      "Fine. I was only stretching anyway.",
      "Either you're shy or I'm wrong.",
      "I'll just take that back in, then.",
      "I left a gap there for you to do something in.",
    ]
    :great_deal => [
      "And nothing. I'd like the seat to fold up with me in it.",
      "You can't have missed that. So that's a no.",
      "That was all the courage I had, and it's just lying there.",
    ]
  }
}

pub fn idling(feeling: Feeling, arrived: Feeling, scene: Scene) -> List<Text> {
  came_hoping = arrived != :friendly
  match (feeling, scene) {
    (:friendly, :silence) if came_hoping => [
      "Earlier, a silence like this would have had my heart going.",
      "It's only quiet now. I'm not waiting for anything anymore.",
      "I'd hoped for a moment like this. How odd, not to want it.",
      "So quiet, and not a spark.",
    ]
    (:friendly, :romance) if came_hoping => [
      "I came in hoping that would be us.",
      "Good luck to them. I've cooled on the idea.",
    ]
    (:friendly, _) if came_hoping => [
      "I had butterflies when we sat down. They've gone home.",
      "Well, I can follow the plot, now that I've cooled.",
      "I'd hoped this would go differently.",
      "Friends, maybe. It isn't what I came hoping for.",
      "I keep patting my pockets for the spark.",
      "I'm not nervous anymore. I rather miss it.",
      "An hour ago I was watching you more than the screen.",
      "It was nice, hoping.",
    ]
    (:friendly, :silence) => [
      "Lovely bit of cinematography.",
      "Did I leave the oven on?",
      "It's nice, having someone to be quiet with.",
      "I need to cough. I'll wait.",
    ]
    (:friendly, :romance) => [
      "Ugh. Bring back the monster.",
      "Those two would be better as friends.",
    ]
    (:friendly, :suspense) => ["Don't go in there.", "It's behind the door. It's always the door."]
    (:friendly, :joke) => [
      "Ha! I'm telling everyone at work that one.",
      "This is a very good bad film.",
      "I'd watch a whole film of that.",
    ]
    (:friendly, _) => [
      "I know that actor from something.",
      "We should make this a regular thing. Bring the others.",
      "I bet the monster's just misunderstood.",
      "Chips after, I think.",
    ]
    (:curious, :silence) => [
      "This would be the moment, if there were a moment.",
      "It isn't an awkward silence. That's something.",
      "What are you thinking over there?",
      "I wonder what I'd do if you moved.",
    ]
    (:curious, :romance) => [
      "Could that be us? Without the hat.",
      if arrived != :smitten {
        "I'm trying the idea on. It nearly fits."
      } else {
        "I used to picture us like that. I still half can."
      },
    ]
    (:curious, _) => [
      if arrived == :curious {
        "Is this a date? I ironed something."
      } else {
        "This isn't the evening that I expected."
      },
      "You have a nice way of sitting.",
      "I can't tell if I like you or the popcorn.",
      "I'd have thought about you anyway, I think.",
      "Jury's still out. Jury's having a nice time.",
      "You held the door for nine people earlier.",
    ]
    (:smitten, :silence) => [
      "You must be able to hear my heart. Row F can.",
      "Now. No. Now. No.",
      "If I move, you'll know everything.",
      "Four inches. I've crossed smaller oceans.",
    ]
    (:smitten, :romance) => [
      "Don't look. Don't look. Don't look.",
      if arrived == :smitten {
        "I've rehearsed that speech, but to you."
      } else {
        "I'd quite like to borrow that speech."
      },
    ]
    (:smitten, _) => [
      "I have no idea what this film is about.",
      if arrived == :smitten {
        "I changed my sweater four times."
      } else {
        "If I'd known, I'd have worn a better sweater."
      },
      "Your sleeve is very near my sleeve.",
      "Act normal. What would normal do?",
      "You probably think I'm watching this.",
      "I'd sit through it twice.",
    ]
  }
}

pub fn keeping_away(feeling: Feeling, arrived: Feeling) -> List<Text> {
  came_hoping = arrived != :friendly
  match feeling {
    :friendly if came_hoping => [
      "I'd hoped for so much better than this.",
      "I came in hoping, and now I'm over here.",
      "I've cooled, and I'd like to do it in peace.",
      "Earlier I wanted less room. Now I want all of it.",
      "That's the spark gone, then.",
      "I don't want to be nearer anymore.",
      "Maybe we can be friends. It isn't what I'd hoped.",
      "It all looked so promising when we sat down.",
      "An hour ago I was glad that the seats were narrow.",
      "I'll watch the film. I'm done hoping for tonight.",
    ]
    :friendly => [
      "I'll stay over here for now.",
      "I hope we can still be friends after this.",
      "Film. Think about the film.",
      "This side of the seat is fine.",
      "That got awkward.",
      "I'd like it to go back to how it was.",
      "I'll look at the screen until this wears off.",
      "I don't want to be unkind. I do want this much room.",
      "We'll laugh about this. Not tonight.",
      "Was it the way I said “see you there”?",
    ]
    :curious | :smitten => [
      "I need a minute. It has to be my minute.",
      "Not yet.",
      "I'll come back if I want to.",
      "Just let me breathe.",
      "My pulse needs to come down first.",
      "It's easier over here.",
      "Don't follow. I'll know if you follow.",
    ]
  }
}

pub const coming_back: List<Text> = [
  "All right. Back to the middle.",
  "I'm ready to sit normally now.",
  "There. No need to mention it.",
]

pub const holding_hands: List<Text> = [
  "Is my hand sweaty? Is that yours? Who cares.",
  "My nose itches, and it can go on itching.",
  "So this is what the armrest was for.",
  "Best film I've never seen.",
  "I'm going to need this hand back someday. Not today.",
  "We're holding hands. I keep checking.",
  "I hope the credits are very long.",
]
