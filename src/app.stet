// The state of the interface, and what the quilter can do to it. There are no ports here.
import ./block { Block }

pub data App { block: Block, selected: Size = 0 }

pub fn App.new(take block: Block) -> App { App { block } }
