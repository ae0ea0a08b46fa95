// The district for most answers by hand. Two pupils want north's one seat, and ed has no choices.
import ../support/harness { Files }

pub const files = Files {
  schools: "school,capacity\nnorth,1\nsouth,2\n",
  pupils: "pupil,ranking\nann,north south\nbo,north south\ncy,south north\ndi,south\ned,\n",
}

pub const north_round_1 = "ROUND 1 1 2\nNEW ann\nNEW bo\n"
pub const south_round_1 = "ROUND 1 2 2\nNEW cy\nNEW di\n"

// This is round 2 if north keeps ann, and south keeps both of its applicants.
pub const north_round_2 = "ROUND 2 1 1\nHELD ann\n"
pub const south_round_2 = "ROUND 2 2 3\nNEW bo\nHELD cy\nHELD di\n"

// This is how it ends if north keeps ann again, and south keeps bo and cy.
pub const report = "pupil,school,choice\nann,north,1\nbo,south,2\ncy,south,1\ndi,,\ned,,\n"
