// Draws the fill.
import ../panels/words
import ../study/masonry { Masonry }
import ./outlines
import ./sheet

pub view Earthwork(built: Masonry) {
  laid = built.fill else return
  ledges = built.top.below(laid.surface)

  for share in laid.shares.filter(it => it.newtons > 0) key share.stone {
    stone = share.stone
    <g class="share tint-{stone % 2}" data-stone={stone}>
      <title>
        "{words.kilonewtons(F64(share.newtons))} of fill, between joints {stone} and {stone + 1}"
      </title>
      for at, outline in outlines.columns(ledges.filter(it => it.stone == stone), laid.surface)
          key at {
        <polygon points={sheet.points(outline)}/>
      }
    </g>
  }
  for at, outline in outlines.columns(ledges, laid.surface) key at {
    <polyline class="surface" points={sheet.points(outline[outline.size - 2..])}/>
  }
}
