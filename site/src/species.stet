// The perches on the turtle's head, and the kinds of butterfly that compete for them.
import json { Json }

// The perches go clockwise round the ring. Left and right are as the player sees them.
pub table Perch | title: Str {
  left_eye      | "left eye"
  left_brow     | "left brow"
  left_crest    | "left crest"
  top           | "top"
  right_crest   | "right crest"
  right_brow    | "right brow"
  right_eye     | "right eye"
}

pub fn Perch.is_eye(self) -> Bool { self is :left_eye | :right_eye }

// A species' letter is the first of its color, and is used to write crowns down.
pub table Species | title: Str   | color_name: Str | letter: u8 | boldness: Int {
  white           | "White"      | "white"         | 'W'        | 1
  sulphur         | "Sulphur"    | "yellow"        | 'Y'        | 2
  purplewing      | "Purplewing" | "purple"        | 'P'        | 3
  malachite       | "Malachite"  | "green"         | 'G'        | 4
  julia           | "Julia"      | "orange"        | 'O'        | 5
  morpho          | "Morpho"     | "blue"          | 'B'        | 6
}

pub Species is Json

pub const favorite_count = 6

// Every species comes for the salt, so its first choice is an eye. The five perches above the eyes
// follow, in an order of its own.
pub fn Species.favorites(self) -> [Perch; favorite_count] {
  claim result[0].is_eye()
  claim every perch: Perch { perch.is_eye() or result.has(perch) }

  match self {
    :white => [:right_eye, :right_brow, :right_crest, :top, :left_crest, :left_brow]
    :sulphur => [:left_eye, :left_brow, :left_crest, :top, :right_crest, :right_brow]
    :purplewing => [:right_eye, :right_brow, :left_brow, :top, :right_crest, :left_crest]
    :malachite => [:left_eye, :top, :left_brow, :right_brow, :left_crest, :right_crest]
    :julia => [:right_eye, :right_crest, :left_crest, :top, :right_brow, :left_brow]
    :morpho => [:left_eye, :top, :left_crest, :right_crest, :left_brow, :right_brow]
  }
}

pub proof fn each_has_its_own_order(one: Species, other: Species) {
  claim one == other or one.favorites() != other.favorites()
}

pub fn Species.favorite_eye(self) -> Perch {
  claim result is :left_eye | :right_eye and result == @favorites()[0]

  @favorites()[0]
}

// The perch that this species tries next, once it has lost `perch` or been turned away from it.
pub fn Species.favorite_after(self, perch: Perch) -> Perch? {
  claim every rank in 1..favorite_count {
    (result == @favorites()[rank]) == (perch == @favorites()[rank - 1])
  }

  claim (result is none)
    == (perch == @favorites()[favorite_count - 1] or not @favorites().has(perch))

  rank = try @favorites().find(perch)
  @favorites().get(rank + 1)
}

expect Species.morpho.favorite_after(:left_eye) == Perch.top
expect Species.morpho.favorite_after(:right_crest) == Perch.left_brow
expect Species.morpho.favorite_after(:right_brow) is none
