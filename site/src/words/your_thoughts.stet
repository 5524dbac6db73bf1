// Lines for your own monologue. Each function gives some to choose from.
import ../rules/gestures { Gesture, Says, Scene }
import ../rules/mind { Reaction }

pub fn doing(gesture: Gesture, says: Says) -> List<Text> {
  match (gesture, says) {
    (:glance, :little) => [
      "One quick look. The film will vouch for me.",
      "Everyone's looking at someone. I'll look at you.",
      "A free look. It would be a waste not to.",
      "While the whole row's distracted, then.",
      "I only want to see how you're taking this.",
      "Half a second of your face. It'll last me a while.",
    ]
    (:glance, :hint) => [
      "I'll just check that you're still there.",
      "Eyes left. Casually. More casually than that.",
      "I have now seen more of your ear than of this film.",
      "I'm looking for the fire exit. You're in the way, luckily.",
      "You go blue and then gold in this light.",
      "A look, a count of two, and back.",
      "My eyes have wandered off again. I know where to find them.",
    ]
    (:glance, _) => [
      "There is nothing to look at but you, so I'm looking.",
      "I'm turning my head, and I can hear it turn.",
      "No cover at all. Here comes my whole face.",
    ]
    (:popcorn, :little) => [
      "Popcorn. A thing that people eat.",
      "I don't even like popcorn. I like where it's kept.",
      "Another piece. For realism.",
      "The tub is neutral territory.",
      "Just a person, having a snack, near you.",
      "I've never been so interested in corn.",
      "In goes the hand. It might meet someone.",
      "Salt, sugar, an alibi.",
      "I paid for half of this, and I mean to visit it.",
      "At this rate I'll run out of tub before I run out of nerves.",
    ]
    (:popcorn, :hint) => [
      "Nobody is hungry during this. I'll take my time about it.",
      "One piece, chosen very slowly.",
      "I'm rummaging. There's nothing down there to find.",
      "An odd time for a snack, I grant you.",
      "I'll hover over the tub, and see who turns up.",
    ]
    (:popcorn, _) => [
      "This is the loudest popcorn in the history of cinema.",
      "My hand is in the tub, and I've forgotten what for.",
      "One kernel, and the entire cinema knows.",
    ]
    (:lean, :little) => [
      "I'm only about half this frightened.",
      "Thank you, monster. Two whole inches.",
      "If I'm going to jump, I may as well pick a direction.",
      "Eek, I say, traveling sideways.",
      "It's a flinch. It just has a destination.",
    ]
    (:lean, :hint) => [
      "A slight list to one side. Ships do it.",
      "Two degrees. Three. Your coat smells of rain.",
      "I could still claim that the seat is broken.",
      "A little closer. My spine has opinions.",
      "I'm drifting. I blame the tide.",
      "The sound is better from about here.",
      "One inch, and then I'll pretend I was always like this.",
      "Gravity is stronger on your side.",
    ]
    (:lean, _) => [
      "No monster, no joke. This is just me, leaning.",
      "I am leaning on purpose, and we both know it.",
      "Timber. There's no calling this anything but a lean.",
    ]
    (:rest, :little) => [
      "Armrest taken, under cover of the noise.",
      "I had to grab something. It happened to be near you.",
      "There. It practically landed by itself.",
      "White knuckles, well placed.",
      "Any port in a storm. This one, ideally.",
    ]
    (:rest, :hint) => [
      "It's an armrest. I'm resting an arm. That's all.",
      "I'll put my hand here, like someone with a hand.",
      "Half of this is legally mine.",
      "My elbow would like to stretch its legs.",
      "Down it goes, as lightly as a dropped piano.",
    ]
    (:rest, _) => [
      "I've put my hand down in total silence, like a bid.",
      "There's my hand. It looks enormous.",
    ]
    (:linger, :little) => [
      "Too scared to move it. That's my story.",
      "Keep screaming, everyone. I'm happy here.",
      "I'm gripping this for safety reasons.",
    ]
    (:linger, :hint) => [
      "I could take my hand back now. I seem not to be.",
      "Stay, hand. Good hand.",
      "I've left it there so long that it's furniture.",
      "It's comfortable here. That's not why, but it is.",
    ]
    (:linger, _) => [
      "The excuse has gone, and my hand hasn't.",
      "Not moving is the hardest thing I've ever done.",
      "Still here. I can feel my pulse in my little finger.",
      "This hand is now a statement.",
      "I'm staying put, and it's glaring.",
    ]
    (:offer, :little) => [
      "Palm up, while nobody could possibly notice.",
      "A rehearsal, under cover of the screaming.",
    ]
    (:offer, _) => [
      "Here is my hand. There's no other way to read it.",
      "Palm up. I can't take this one back.",
      "Five fingers, one question.",
    ]
    (:sit_back, :little) => [
      "I'll slip back to my own side while it won't show.",
      "A tactical retreat.",
      "I'll regroup while there's cover.",
      "A little shuffle home. Nothing to see.",
    ]
    (:sit_back, _) => [
      "Back to my own side. I know how that looks.",
      "I'm sitting up straight, and that's an answer too.",
      "Reverse, reverse.",
      "I'll take my elbow and go.",
      "That's close enough for now. Closer than enough.",
      "Spine, meet seat.",
      "I need my own air for a minute.",
    ]
  }
}

pub fn seeing(reaction: Reaction) -> List<Text> {
  match reaction {
    :excused => [
      "Got away with it.",
      "No harm done. No anything done.",
      "You didn't even blink.",
      "Perfectly deniable.",
      "Nobody suspects a thing, worse luck.",
      "That went by like weather.",
      "The perfect crime. Nothing was taken.",
      "Safe, and no further on.",
      "You'd need a slow-motion replay to catch that.",
      "Filed under “the film”, I expect.",
      "So subtle that I nearly missed it myself.",
      "Well, I know what it meant.",
      "Not a ripple.",
      "I could do that all night, and you'd never know.",
    ]
    :noticed => [
      "You've stopped breathing. Good or bad?",
      "You noticed. Now what?",
      "You've gone so still.",
      "That wasn't a no. It wasn't a yes.",
      "I think you felt that.",
      "You're staring very hard at the screen.",
      "That landed. I can't tell where.",
      "I've rung the bell, and I can hear someone not answering.",
      "Not a muscle. Is that a good not-a-muscle?",
      "You know. I know you know.",
      "Message delivered. No reply as yet.",
      "I'd give my coat to know what you're thinking.",
    ]
    :returned => [
      "Oh. You too?",
      "That was an answer. That was an ANSWER.",
      "You're smiling. Don't faint.",
      "I've lost the plot, and I don't want it back.",
      "I didn't imagine that. I checked.",
      "You did it back. You did it BACK.",
      "Keep a straight face. No, that's gone.",
      "So that's what it's like when it works.",
      "My ears have gone hot.",
      "Was that a smile? I'm counting it as a smile.",
      "Somebody tell my knees that we're sitting down.",
      "We seem to be having a conversation.",
      "I'd like that bit again, please.",
      "Your move, and you made it.",
      "I'll be thinking about that on the bus.",
    ]
    :took_hand => [
      "Oh. It's warm. I'm never moving again.",
      "It fits. I hadn't thought about it fitting.",
    ]
    :drew_away => [
      "Oh no. Too much.",
      "I read that wrong.",
      "I'd give a lot to have that back.",
      "That's my fault, and I felt it land.",
    ]
    :let_go => [
      "There's a lot of air over here.",
      "That's that, then.",
      "You've gone back to the film.",
      "Two people, two seats. As advertised.",
      "My arm's gone cold on that side.",
      "Well, nobody can say I crowded you.",
      "I can't tell if you minded.",
      "The armrest looks wider from here.",
      "Back where we started.",
    ]
    :relieved => [
      "I'm sorry. Have all the room you like.",
      "My side, your side. I can do that.",
      "Take as long as you need.",
      "Hands in my lap, where you can see them.",
      "No hurry, and no hard feelings.",
      "I'll make myself as small as the seat allows.",
      "This much I can get right.",
    ]
  }
}

// You're holding hands, and you either squeeze theirs or have an excuse that you've no use for.
pub fn doing_together(gesture: Gesture) -> List<Text> {
  match gesture {
    :glance => [
      "I want to see your face for this bit.",
      "I can just look at you now.",
      "Hello, you.",
    ]
    :lean => [
      "Straight into your shoulder.",
      "If I'm going to jump, it's toward you.",
      "Budge up. I'm coming in.",
    ]
    // A squeeze, which is `:linger`. A hand that's held can't make the others, short of letting go.
    :linger | :popcorn | :rest | :offer | :sit_back => [
      "Squeeze. I've got your hand, and I've got you.",
      "I'm squeezing your hand. That's what it's for.",
      "Two squeezes of your hand. It means what you think.",
      "I have your hand, and I'm allowed to squeeze it.",
      "A small squeeze, from my hand to yours.",
      "Everything that I can't whisper goes into squeezing your hand.",
      "I'll squeeze your hand, gently, in case it's a dream.",
      "Your hand is right here in mine. Squeeze.",
      "One long squeeze. Your hand will understand.",
      "I seem to be squeezing your hand. I stand by it.",
    ]
  }
}

pub const sharing: List<Text> = [
  "Everything's better with your hand in mine.",
  "That one's ours.",
  "We felt that at the very same moment.",
  "I like being half of this.",
  "I could get used to having company for these.",
  "Your thumb says that you agree.",
]

// You take your hand out of theirs, with a perfect excuse.
pub const letting_go: List<Text> = [
  "I need my hand back for a second.",
  "My fingers have slipped out of yours.",
  "Letting go, just for this bit.",
  "I'm only borrowing my hand. You can have it again.",
]

// After you've sat back with a perfect excuse.
pub const making_little_of_it: List<Text> = [
  "It's only a change of position.",
  "I'm still in the very next seat.",
  "The film can take the blame for that one.",
  "Just rearranging myself.",
  "I can always come back.",
  "A few inches, that's all.",
  "Hardly worth mentioning.",
  "People move. I'm people.",
]

// You saw them do something, and sat there.
pub fn wondering(says: Says, scene: Scene) -> List<Text> {
  match says {
    :little => [
      "You moved. But anyone would, at this bit.",
      "Was that for me? No. That was the film.",
      "I won't read anything into that. I'm reading so much into that.",
      "That's just a thing people do. Isn't it?",
      "Noted, filed, and probably nothing.",
      "Half the row did that too.",
      "If that was a message, it came in a plain envelope.",
      "I mustn't keep score. That's one more, though.",
      "Perfectly natural. I hate how natural that was.",
      "The film did that, not me.",
      "I'd like that to have been about me.",
      "Inadmissible, but I enjoyed it.",
    ]
    :hint => [
      "The film doesn't quite explain that.",
      "Hm. You didn't have to do that.",
      "Was that something? I'll think until it's too late.",
      "That's a bit more than the scene called for.",
      "Is that just how you sit?",
      "I saw that. I don't know what I saw.",
      "There might be an innocent explanation. I hope not.",
      "Was I meant to do something there?",
      "I'll need that one again, with subtitles.",
      "Either that's a hint, or I need a hobby.",
      "Sixty percent sure. Fifty. Forty.",
    ]
    :great_deal => [
      "The film gave you no reason for that. And I'm just sitting here.",
      "Do something. Do something. I'm not doing anything.",
      "That was either everything or nothing.",
      if scene == :silence {
        "In all this quiet, you did that."
      } else {
        "Out in the open, you did that."
      },
      "I appear to have turned to stone.",
    ]
  }
}

pub fn idling(scene: Scene) -> List<Text> {
  match scene {
    :fright => [
      "That was my chance, and I spent it screaming.",
      "A perfect excuse, going past like a bus.",
      "I was too frightened to pretend to be frightened.",
      "Everyone jumped but my courage.",
    ]
    :suspense => [
      "Something's about to happen. Possibly on the screen.",
      "Wait for the scare. Wait for it.",
      "I know how that door feels.",
    ]
    :chase => [
      "At least someone here is getting somewhere.",
      "My heart was doing that already.",
      "All that running, and I can't cross an armrest.",
    ]
    :joke => [
      "Is that my laugh? Has it always been like that?",
      "You laugh with your shoulders.",
      "Funny. Not as funny as I'm acting.",
      "I laughed a second late. I was listening for yours.",
    ]
    :dull => [
      "What do people normally do with their arms?",
      "It's about four inches wide, that armrest. It's the Atlantic.",
      "I should have suggested bowling.",
      "I've counted the exit signs. Still two.",
    ]
    :romance => ["They make it look easy. They had a script.", "Eyes front. Do not have a face."]
    :silence => [
      "I need to swallow, and you'll hear it.",
      "Not now. It would mean too much.",
      "I can hear you breathing. In, mostly.",
      "If I moved now, you'd know.",
      "My stomach has chosen this moment to speak.",
    ]
  }
}

pub const waiting: List<Text> = [
  "You're a long way off. It isn't for me to fix.",
  "Watch the film. Leave it be.",
  "I'll be here, on my own side.",
  "I'd apologize, but we're not allowed to talk.",
  "So this is what the far side of an armrest looks like.",
  "Sit still. Be harmless.",
  "I keep going over it, and it keeps going the same way.",
  "It's your distance. You get to keep it.",
  "I'm following the plot now. It's no comfort.",
  "Waiting is the only thing I can do well from here.",
  "I won't look over. That would be asking.",
]

pub const holding_hands: List<Text> = [
  "Still holding. Still holding.",
  "My arm has gone to sleep. Let it.",
  "I hope this film is nine hours long.",
  "There's a film on, apparently.",
  "I can feel your pulse, or mine.",
  "I'll have to learn to do everything one-handed.",
  "Nobody move. Nobody ever move.",
]
