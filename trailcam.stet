// Learns what each pixel of a wildlife camera normally sees, so that waving ferns are ignored and
// frames with visitors are kept.

pub module
