// Each shape's drawing, from the middle of its base. They fill the squares that the rules give
// them.
import ../rules/pots { Shape }

// The foot is left unglazed, and the glint shows only on glaze that has melted.
pub data Outline { body: Text, foot: Text, glint: Text, handle: Text = "" }

pub fn outline_of(shape: Shape) -> Outline {
  match shape {
    :cup => Outline {
      body: "M-6-1.5C-9.5-3-10-7-10-12V-19Q-10-20-9-20H9Q10-20 10-19V-12C10-7 9.5-3 6-1.5Z",
      foot: foot(-5, 5),
      glint: "M-6.5-16V-9",
    }
    :mug => Outline {
      body: "M-12-1.5Q-15-2-15-6L-14.5-29Q-14.5-30-13.5-30H4.5Q5.5-30 5.5-29L6-6Q6-2 3-1.5Z",
      foot: foot(-12, 3),
      glint: "M-11-25V-10",
      handle: "M5-24C16-27 16.5-9 5-8",
    }
    :bud_vase => Outline {
      body: "M-5-1.5C-9-4-10-8-10-12C-10-21-3-23-3-31C-3-36-4-38-5.5-40H5.5C4-38 3-36 3-31"
        + "C3-23 10-21 10-12C10-8 9-4 5-1.5Z",
      foot: foot(-5, 5),
      glint: "M-4.5-18Q-7-15-6.8-11",
    }
    :planter => Outline {
      body: "M-13-1.5L-18-23H18L13-1.5ZM-19-23Q-20-23-20-24V-29Q-20-30-19-30H19Q20-30 20-29V-24"
        + "Q20-23 19-23Z",
      foot: foot(-12, 12),
      glint: "M-13-19L-11-9",
    }
    :teapot => Outline {
      body: "M-9-1.5C-12-2.5-14-4-15-6C-21-8-21-16-25-22L-21.5-22.5C-19-19-18-16-15-16"
        + "C-14-20-11-23-8-24H8C13-22 16-17 16-12C16-7 14-3 9-1.5Z"
        + "M-8-24Q-5-26.5-1.5-26.5C-4-31 4-31 1.5-26.5Q5-26.5 8-24Z",
      foot: foot(-8, 8),
      glint: "M-6-20Q-10.5-18-11-12",
      handle: "M13-19C26-25 27-7 14-7",
    }
    :jug => Outline {
      body: "M-13-1.5C-18-5-20-11-20-17C-20-28-13-31-13-38C-13-43-16-46-19-50Q-6-48 6-50"
        + "C5-46 4-42 4-38C4-31 11-28 11-17C11-11 9-5 4-1.5Z",
      foot: foot(-12, 3),
      glint: "M-12-27Q-16-22-15.5-14",
      handle: "M4-43C22-48 23-22 10-17",
    }
    :moon_jar => Outline {
      body: "M-10-1.5C-19-5-25-14-25-25C-25-35-19-43-10-46L-11-50H11L10-46C19-43 25-35 25-25"
        + "C25-14 19-5 10-1.5Z",
      foot: foot(-9, 9),
      glint: "M-9-40Q-18-36-19.5-25",
    }
    :tall_vase => Outline {
      body: "M-9-1.5C-8-16-15-30-15-46C-15-56-10-60-5-62C-4.5-65-5-67-7.5-70H7.5"
        + "C5-67 4.5-65 5-62C10-60 15-56 15-46C15-30 8-16 9-1.5Z",
      foot: foot(-8, 8),
      glint: "M-7-56Q-12-52-10-37",
    }
    :rice_bowl => bowl(15, 6)
    :soup_bowl => bowl(25, 9)
    :salad_bowl => bowl(35, 14)
  }
}

// The rim and the base are given as distances from the middle.
fn bowl(rim: Int, base: Int) -> Outline {
  Outline {
    body: "M{-base}-1.5C{4 - rim}-3 {1 - rim}-11 {-rim}-20H{rim}C{rim - 1}-11 {rim - 4}-3 {base}-1.5Z",
    foot: foot(1 - base, base - 1),
    glint: "M{5 - rim}-16.5Q{6 - rim}-12 {9 - rim}-9.5",
  }
}

fn foot(left: Int, right: Int) -> Text { "M{left} 0V-2H{right}V0Z" }
