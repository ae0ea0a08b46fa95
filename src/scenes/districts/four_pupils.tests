// The district for most orders. Each school gets a newcomer after round 1, who can displace
// someone.
import ../support/client { lodge }
import ../support/harness { Files }

pub const files = Files {
  schools: "school,capacity\nnorth,2\nsouth,1\n",
  pupils: "pupil,ranking\nann,north\nbo,south north\ncy,south\ndi,north south\n",
}

pub const north_round_1 = "ROUND 1 2 2\nNEW ann\nNEW di\n"

// This is round 2 if north keeps both of its applicants, and south keeps cy.
pub const north_round_2 = "ROUND 2 2 3\nHELD ann\nNEW bo\nHELD di\n"

// The report has these if north prefers bo and ann to di, and south goes by the order below.
pub const rows = "ann,north,1\nbo,north,2\ncy,,\ndi,south,2\n"

pub fn south_lodges() -> Text { lodge("south", ["di", "cy", "bo"]) }
