// A district whose only pupil has no choices, so places are final at once.
import ../support/harness { Files }

pub const files = Files {
  schools: "school,capacity\nnorth,1\nsouth,2\n",
  pupils: "pupil,ranking\ned,\n",
}
