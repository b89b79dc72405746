// Protects flash pages with the strongest binary BCH code that fits in their spare bytes.

pub module
