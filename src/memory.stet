// What he remembers.

// What he was told on a night, and the positions in the cart of the lines that he answered with.
pub data Poem { night: Size, told: Text, start: Size, end: Size }
