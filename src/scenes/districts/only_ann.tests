// A district whose only pupil is ann, who ranks north.
import ../support/harness { Files }

pub const files = Files {
  schools: "school,capacity\nnorth,2\nsouth,1\n",
  pupils: "pupil,ranking\nann,north\n",
}
