// Reads the pieces of a small set from its print, and writes them again.

// A printed piece, such as "x ≡ 2 or 3 (mod 5)".
pub data Piece { residues: List<Int>, modulus: Int }

pub fn parse_pieces(print: Str) -> List<Piece> { print.split(',').map(text => parse_piece(text)) }

fn parse_piece(text: Str) -> Piece {
  var numbers = text.trim_suffix(")").words().filter_map(word => word.to_int())
  modulus = numbers.pop() else panic("a piece ends with its modulus")
  Piece { residues: numbers, modulus }
}

pub fn print_pieces(pieces: [Piece]) -> Text {
  texts =
    pieces.map(piece => "x ≡ {piece.residues.map(r => "{r}").join(" or ")} (mod {piece.modulus})")
  if texts.is_empty() { "x ≡ 0 (mod 1)" } else { texts.join(", ") }
}
