// Lines for your own monologue. Each function gives some to choose from.
import ../rules/gestures { Gesture, Says, Scene }
import ../rules/mind { Reaction }

pub fn doing(gesture: Gesture, says: Says) -> List<Text> {
  match (gesture, says) {
    (:glance, :little) => [
      "One quick look. The film will vouch for me.",
      "Everyone's looking at someone. I'll look at you.",
      "A free look. It would be a waste not to.",
    ]
    (:glance, :hint) => [
      "I'll just check that you're still there.",
      "Eyes left. Casually. More casually than that.",
      "I have now seen more of your ear than of this film.",
    ]
    (:glance, _) => [
      "There is nothing to look at but you, so I'm looking.",
      "I'm turning my head, and I can hear it turn.",
    ]
    (:popcorn, :little) => [
      "Popcorn. A thing that people eat.",
      "I don't even like popcorn. I like where it's kept.",
      "Another piece. For realism.",
    ]
    (:popcorn, :hint) => [
      "Nobody is hungry during this. I'll take my time about it.",
      "One piece, chosen very slowly.",
    ]
    (:popcorn, _) => [
      "This is the loudest popcorn in the history of cinema.",
      "My hand is in the tub, and I've forgotten what for.",
    ]
    (:lean, :little) => [
      "I'm only about half this frightened.",
      "Thank you, monster. Two whole inches.",
      "If I'm going to jump, I may as well pick a direction.",
    ]
    (:lean, :hint) => [
      "A slight list to one side. Ships do it.",
      "Two degrees. Three. Your coat smells of rain.",
      "I could still claim that the seat is broken.",
      "A little closer. My spine has opinions.",
    ]
    (:lean, _) => [
      "No monster, no joke. This is just me, leaning.",
      "I am leaning on purpose, and we both know it.",
    ]
    (:rest, :little) => [
      "Armrest taken, under cover of the noise.",
      "I had to grab something. It happened to be near you.",
      "There. It practically landed by itself.",
    ]
    (:rest, :hint) => [
      "It's an armrest. I'm resting an arm. That's all.",
      "I'll put my hand here, like someone with a hand.",
      "Half of this is legally mine.",
    ]
    (:rest, _) => [
      "I've put my hand down in total silence, like a bid.",
      "There's my hand. It looks enormous.",
    ]
    (:linger, :little) => [
      "Too scared to move it. That's my story.",
      "Keep screaming, everyone. I'm happy here.",
    ]
    (:linger, :hint) => [
      "I could take my hand back now. I seem not to be.",
      "Stay, hand. Good hand.",
    ]
    (:linger, _) => [
      "The excuse has gone, and my hand hasn't.",
      "Not moving is the hardest thing I've ever done.",
      "Still here. I can feel my pulse in my little finger.",
    ]
    (:offer, :little) => [
      "Palm up, while nobody could possibly notice.",
      "A rehearsal, under cover of the screaming.",
    ]
    (:offer, _) => [
      "Here is my hand. There's no other way to read it.",
      "Palm up. I can't take this one back.",
    ]
    (:sit_back, :little) => [
      "I'll slip back to my own side while it won't show.",
      "A tactical retreat.",
    ]
    (:sit_back, _) => [
      "Back to my own side. I know how that looks.",
      "I'm sitting up straight, and that's an answer too.",
    ]
  }
}

pub fn seeing(reaction: Reaction) -> List<Text> {
  match reaction {
    :excused => [
      "Got away with it.",
      "No harm done. No anything done.",
      "You didn't even blink.",
      "Perfectly deniable.",
      "Nobody suspects a thing, worse luck.",
    ]
    :noticed => [
      "You've stopped breathing. Good or bad?",
      "You noticed. Now what?",
      "You've gone so still.",
      "That wasn't a no. It wasn't a yes.",
      "I think you felt that.",
    ]
    :returned => [
      "Oh. You too?",
      "That was an answer. That was an ANSWER.",
      "You're smiling. Don't faint.",
      "I've lost the plot, and I don't want it back.",
      "I didn't imagine that. I checked.",
    ]
    :took_hand => ["Oh. It's warm. I'm never moving again."]
    :drew_away => ["Oh no. Too much.", "I read that wrong.", "I'd give a lot to have that back."]
    :let_go => ["There's a lot of air over here.", "That's that, then."]
    :relieved => [
      "I'm sorry. Have all the room you like.",
      "My side, your side. I can do that.",
      "Take as long as you need.",
    ]
  }
}

// The film excuses your gesture, but you're holding hands and have no use for that.
pub fn doing_together(gesture: Gesture) -> List<Text> {
  match gesture {
    :glance => ["I want to see your face for this bit.", "I can just look at you now."]
    :lean => ["Straight into your shoulder.", "If I'm going to jump, it's toward you."]
    else => ["Squeeze. I've got you.", "Hold on tight. That's what it's for."]
  }
}

pub const sharing: List<Text> = [
  "Everything's better with your hand in mine.",
  "That one's ours.",
  "We felt that at the very same moment.",
  "I like being half of this.",
]

// You saw them do something, and sat there.
pub fn wondering(says: Says) -> List<Text> {
  match says {
    :little => [
      "You moved. But anyone would, at this bit.",
      "Was that for me? No. That was the film.",
      "I won't read anything into that. I'm reading so much into that.",
      "That's just a thing people do. Isn't it?",
      "Noted, filed, and probably nothing.",
    ]
    :hint => [
      "The film doesn't quite explain that.",
      "Hm. You didn't have to do that.",
      "Was that something? I'll think until it's too late.",
    ]
    :great_deal => [
      "The film gave you no reason for that. And I'm just sitting here.",
      "Do something. Do something. I'm not doing anything.",
      "That was either everything or nothing.",
    ]
  }
}

pub fn idling(scene: Scene) -> List<Text> {
  match scene {
    :fright => [
      "That was my chance, and I spent it screaming.",
      "A perfect excuse, going past like a bus.",
      "I was too frightened to pretend to be frightened.",
    ]
    :suspense => [
      "Something's about to happen. Possibly on the screen.",
      "Wait for the scare. Wait for it.",
    ]
    :chase => ["At least someone here is getting somewhere.", "My heart was doing that already."]
    :joke => [
      "Is that my laugh? Has it always been like that?",
      "You laugh with your shoulders.",
      "Funny. Not as funny as I'm acting.",
    ]
    :dull => [
      "What do people normally do with their arms?",
      "It's about four inches wide, that armrest. It's the Atlantic.",
      "I should have suggested bowling.",
    ]
    :romance => ["They make it look easy. They had a script.", "Eyes front. Do not have a face."]
    :silence => [
      "I need to swallow, and you'll hear it.",
      "Not now. It would mean too much.",
      "I can hear you breathing. In, mostly.",
      "If I moved now, you'd know.",
    ]
  }
}

pub const waiting: List<Text> = [
  "You're a long way off. It isn't for me to fix.",
  "Watch the film. Leave it be.",
  "I'll be here, on my own side.",
  "I'd apologize, but we're not allowed to talk.",
]

pub const holding_hands: List<Text> = [
  "Still holding. Still holding.", "My arm has gone to sleep. Let it.",
  "I hope this film is nine hours long.", "There's a film on, apparently.",
]
