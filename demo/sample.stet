// What the demo buries if it's given no file. The package's tests and a benchmark use it too.

pub const letter = "To whoever opens this: we planted the pear tree by the gate, so the fruit is yours. We hope that the bees are well, that the river is clean, and that you still write letters."
