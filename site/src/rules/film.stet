// Makes up a film from a ticket's number.
import random { Rng }
import ./gestures { Scene }
import ./script { Genre, Staging }

pub data Shot { staging: Staging, subtitle: Text, is_mirrored: Bool = false }

pub fn Shot.scene(self) -> Scene { @staging.scene }

pub data Film { title: Text, genre: Genre, shots: List<Shot> } where shots.size >= 1

pub fn generate(edit rng: Rng) -> Film {
  genre = pick(Genre.all, edit rng)
  cast = Cast {
    genre,
    hero: pick(script.heroes, edit rng),
    sidekick: pick(script.sidekicks, edit rng),
  }

  var shots = List<Shot>()
  for scene in plot(edit rng) {
    staging = pick(Staging.all.filter(staging => staging.scene == scene), edit rng)
    lines = script.lines_for(staging).map(line => cast.fill_in(line))
    unused = lines.filter(line => not shots.any(shot => shot.subtitle == line))
    shots.push(Shot { staging, subtitle: pick(unused, edit rng), is_mirrored: rng.chance(0.5) })
  }

  Film { title: title(genre, edit rng), genre, shots }
}

pub fn pick<T: Copy>(items: [T], edit rng: Rng) -> T {
  rng.choice(items) else panic("there is nothing to pick from")
}

// Three acts, each a shuffle of short sequences. A fright is often followed by silence, so that a
// hand that it threw onto the armrest has to decide whether to stay.
fn plot(edit rng: Rng) -> List<Scene> {
  payoff: Scene = if rng.chance(0.5) { :fright } else { :joke }
  var scenes: List<Scene> = [:dull]
  scenes += shuffled([[:joke], [:suspense, :fright, :silence]], edit rng)
  scenes += shuffled(
    [[:dull, :joke], [:suspense, payoff], [:chase, :fright], [:romance, :silence]],
    edit rng,
  )
  scenes += shuffled([[:fright, :silence], [:dull], [:chase, :joke]], edit rng)
  scenes + [:romance, :silence]
}

fn shuffled(take sequences: List<List<Scene>>, edit rng: Rng) -> List<Scene> {
  var order = sequences
  rng.shuffle(edit order)
  order.flat_map(sequence => sequence)
}

fn title(genre: Genre, edit rng: Rng) -> Text {
  opening = pick(script.title_openings, edit rng)
  adjective = pick(script.title_adjectives, edit rng)
  monster = genre.monster[..1].upper_ascii() + genre.monster[1..]
  "{opening} the {adjective} {monster}"
}

type Cast { genre: Genre, hero: Text, sidekick: Text }

fn Cast.fill_in(self, line: Str) -> Text {
  line
    .replace("$hero", @hero)
    .replace("$sidekick", @sidekick)
    .replace("$monster", @genre.monster)
    .replace("$place", @genre.place)
    .replace("$paperwork", @genre.paperwork)
}
