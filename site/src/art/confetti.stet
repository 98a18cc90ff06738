// Confetti in the winner's colors.
import browser
import ../layout { Extent }
import ../pieces { Player }
import ./brush { Pen, color_of, fraction, scatter, slab, trim_of }

pub fn draw(pen: Pen, extent: Extent, winner: Player, time: F64) {
  for index in 0..70 {
    fallen = fraction(scatter(index) + time * (0.16 + 0.14 * scatter(index + 100)))
    twirl = time * 3.0 + F64(index)
    x = extent.half_width * (2.0 * scatter(index + 200) - 1.0) + 12.0 * (twirl / 2.0).sin()
    pen.save()
    pen.global_alpha = min(6.0 * (1.0 - fallen), 1.0)
    pen.translate(x, (extent.top - 10.0) * (1.0 - fallen))
    pen.rotate(twirl)
    pen.scale(1, (twirl * 1.7).cos())
    slab(
      pen,
      -6.0,
      -4.0,
      12.0,
      8.0,
      if index % 3 == 0 { trim_of(winner) } else { color_of(winner) },
    )
    pen.restore()
  }
}
