// A card about the scrap that's being followed, which shows what the machines can feel of it.
import ../scraps { Piece, Scrap }

// A strip of paper has about this much sail, and nothing has more.
const most_sail = 4.2

pub view Specimen(scrap: Scrap) {
  live felt = scrap.properties()

  <aside class="specimen" aria-label="The scrap that you picked">
    <p>
      <PieceName piece={scrap.piece}/>
      if scrap.stuck is some(other) { " stuck to " <PieceName piece={other}/> }
    </p>
    <label>"Catches air" <meter max={most_sail} value={F64(@felt.sail)}></meter></label>
    <label>"Magnetic" <meter value={F64(@felt.magnetism)}></meter></label>
    <label>"Conducts" <meter value={F64(@felt.conductivity)}></meter></label>
  </aside>
}

view PieceName(piece: Piece) {
  <b class="material-{piece.material.name}">
    "{piece.grams} g {piece.material.name} {piece.shape.name}"
  </b>
}
