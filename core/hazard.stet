// A hazard is a node's failure or a risk: one event that can take down several things at once.

pub data Hazard { links: List<Size> = [], nodes: List<Size> = [] }
