// On a wide screen the book lies open, and this is the facing page.
import ../knitting/forecast { as_planned }
import ../knitting/piece { Piece }
import ../words
import ./drawing { Drawing }

pub view Plate(piece: Piece) {
  live planned = as_planned(piece)
  live rows_to_come = @planned.rows_done() - piece.rows_done()

  <figure class="plate">
    <div><Drawing piece={@planned} rows_on_needle={piece.rows_done()}/></div>
    <figcaption class="remark">
      "{piece.name}, seen from the right side, with {words.rows(piece.rows_done())} knitted"
      if @rows_to_come > 0 { " and {@rows_to_come} more planned." } else { "." }
    </figcaption>
  </figure>
}
