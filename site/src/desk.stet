// What the page is showing. None of this is part of the painting.
import ./drawing/lens { Lens }

pub var lens = Lens.landscape

pub fn look_through(chosen: Lens) { @lens = chosen }
