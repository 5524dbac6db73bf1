// What someone looks like. It's drawn from dice of its own, so it's no clue to how they feel.
import random
import ../rules/film { pick }

pub table Skin | tone: Literal | shade: Literal {
  fair         | "#f7d3bb"     | "#e3b094"
  golden       | "#e9b687"     | "#cf9765"
  tan          | "#c98d5f"     | "#ad7146"
  brown        | "#9c6440"     | "#80502f"
  deep         | "#77492f"     | "#5e3822"
}

pub table Dye | color: Literal {
  black       | "#1f1722"
  chestnut    | "#5b3324"
  copper      | "#b4532a"
  straw       | "#d6ab58"
}

// The paths are for a head that's centered on the origin.
pub table Hairstyle | behind: Str                    | in_front: Str {
  crop              | "M-58 0Q-66 -74 0 -72T58 0Z"   | "M-58 -2Q-68 -66 -8 -72Q20 -84 34 -68Q66 -56 58 -2Q50 -24 42 -34Q0 -26 -38 -40Q-52 -26 -58 -2Z"
  bob               | "M-68 48Q-82 -74 0 -74T68 48Q40 62 0 50Q-40 62 -68 48Z" | "M-60 8Q-68 -70 0 -70T60 8Q52 -14 46 -30Q0 -24 -46 -30Q-52 -14 -60 8Z"
  curls             | "M-56 28a24 24 0 0 1 -16 -40a26 26 0 0 1 14 -44a28 28 0 0 1 40 -22a28 28 0 0 1 40 0a28 28 0 0 1 38 24a26 26 0 0 1 12 42a24 24 0 0 1 -16 40Z" | "M-58 -14Q-60 -70 0 -70T58 -14a15 15 0 0 1 -18 -20a16 16 0 0 1 -26 -4a17 17 0 0 1 -28 0a16 16 0 0 1 -26 4a15 15 0 0 1 -18 20Z"
  bun               | "M-58 0Q-64 -62 -20 -68a24 24 0 1 1 40 0Q64 -62 58 0Z" | "M-58 2Q-66 -70 0 -70T58 2Q46 -34 4 -46Q-44 -36 -58 2Z"
  long              | "M-72 96Q-86 -76 0 -74T72 96Z" | "M-60 18Q-70 -70 0 -70T60 18Q54 -24 22 -46Q-10 -22 -50 -22Q-56 -6 -60 18Z"
}

pub data Look { skin: Skin, dye: Dye, hairstyle: Hairstyle, wears_glasses: Bool }

pub fn generate(seed: Int) -> Look {
  var rng = random.stream(seed, 1)
  Look {
    skin: pick(Skin.all, edit rng),
    dye: pick(Dye.all, edit rng),
    hairstyle: pick(Hairstyle.all, edit rng),
    wears_glasses: rng.chance(0.3),
  }
}
