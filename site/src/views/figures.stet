// The three things that she looks up from her needles to read.
import ../knitting/piece { Piece }

pub view Figures(piece: Piece, count_caption: Str) {
  <dl class="figures" aria-live="polite" aria-atomic="true">
    <div><dt>"Row"</dt><dd>{piece.current_row()}</dd></div>
    <div class="facing-{piece.side().name}">
      <dt>"Facing you"</dt><dd class="facing">{piece.side().label}</dd>
    </div>
    <div><dt>{count_caption}</dt><dd>{piece.stitches()}</dd></div>
  </dl>
}
