// The six languages of the treaty, by their ISO 639 codes.
pub type Language = ar | en | es | fr | ru | zh
