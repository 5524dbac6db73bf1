// Your gesture is put down to the film, and theirs means nothing.
fn by_chance(scene: Scene, yours: Gesture, theirs: Gesture?) -> Event? {
  signal = theirs.map(gesture => Signal { gesture, is_meant: false })
  move = Move { gesture: yours, reaction: :excused }
  Beat { scene, feeling: :curious, sureness: 0, signal, move }.find_events().first()
}

test by_chance {
  :joke, :glance, none        => :laughed_together
  :joke, :lean, none          => :laughed_together
  :joke, :popcorn, none       => none
  :joke, :popcorn, :popcorn   => :brushed_fingers
  :fright, :lean, :rest       => :huddled
  :fright, :rest, :lean       => :huddled
  :fright, :linger, :lean     => :huddled
  :fright, :offer, :lean      => :huddled
  :fright, :glance, :lean     => none
  :fright, :lean, none        => none
  :fright, :popcorn, :popcorn => :brushed_fingers
}

// They reach for the popcorn, and mean it.
fn after_a_risk(scene: Scene, move: Move?) -> Event? {
  signal = Signal { gesture: :popcorn, is_meant: true }
  Beat { scene, feeling: :smitten, sureness: 0, signal, move }.find_events().first()
}

test after_a_risk {
  :silence, Move { gesture: :popcorn, reaction: :returned } => :answered
  :romance, Move { gesture: :lean, reaction: :noticed } => :answered
  :silence, Move { gesture: :lean, reaction: :drew_away } => :crowded
  :silence, Move { gesture: :sit_back, reaction: :let_go } => :left_hanging
  :silence, none => :left_hanging
  :romance, none => none
  :dull, none    => none
}
