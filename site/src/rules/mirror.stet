// The mirrors, and what each does to the light that bounces off it.

// A wedge has the first two, a triangle the first three, and a square all four.
pub table Mirror | letter: Str {
  a              | "A"
  b              | "B"
  c              | "C"
  d              | "D"
}

// Time is counted in these frames whatever the rate of the screen, so a pattern plays alike
// everywhere.
pub const frames_per_second = 60

pub type Delay = Int where 0 <= it <= frames_per_second

// How far a bounce turns the ink round the color wheel, in degrees.
pub type Tint = Int where -90 <= it <= 90

pub data Glass { delay: Delay = 0, tint: Tint = 0 }

// The glass that each mirror is made of.
pub data Glazing {
  a: Glass = Glass {},
  b: Glass = Glass {},
  c: Glass = Glass {},
  d: Glass = Glass {},
}

pub fn Glazing.glass(self, mirror: Mirror) -> edit Glass {
  match mirror {
    :a => @a
    :b => @b
    :c => @c
    :d => @d
  }
}

// The search and its claims both look glass up here, so they'd share a mix-up.
pub proof fn each_mirror_has_its_own_glass(glazing: Glazing) {
  claim glazing.glass(:a) == glazing.a and glazing.glass(:b) == glazing.b
  claim glazing.glass(:c) == glazing.c and glazing.glass(:d) == glazing.d
}
