// The bathers' long rubber arms, and the gloves on their ends.
import browser
import ../layout { Point }
import ../pieces { letter_of }
import ../scene { HandPose, Scene, side }
import ./brush { Pen, color_of, ink, label, line, oval, shade_of, slab, stroke, white }

pub fn draw_arm(pen: Pen, picture: Scene, pose: HandPose, time: F64) {
  rank = F64(pose.hand)
  shoulder = picture.body_of(pose.owner) + Point(0.0, 2.0 + 7.0 * rank)
  backward = Point(pose.angle.sin(), -pose.angle.cos())
  wrist = pose.at + backward * 20.0

  // A longer reach makes a higher arch, and each arm has its own height so that they don't merge.
  reach = (wrist.x - shoulder.x).abs()
  sway = (time * 1.6 + 2.0 * rank + side(pose.owner)).sin()
  arch = reach * (0.3 - 0.04 * rank + 0.012 * sway) + 0.5 * max(wrist.y - shoulder.y, 0.0)
  elbow = shoulder + Point((0.7 * (wrist.x - shoulder.x)).clamp(-220.0, 220.0), 14.0 - 0.1 * reach)
  forearm = wrist + backward * arch

  pen.begin_path()
  pen.move_to(shoulder.x, shoulder.y)
  pen.bezier_curve_to(elbow.x, elbow.y, forearm.x, forearm.y, wrist.x, wrist.y)
  stroke(pen, 13.0, shade_of(pose.owner))
  stroke(pen, 8.5, color_of(pose.owner))
}

pub fn draw_glove(pen: Pen, pose: HandPose) {
  pen.save()
  pen.translate(pose.at.x, pose.at.y)
  pen.rotate(pose.angle)
  pen.scale(side(pose.owner), 1)
  glove(pen, 2.2, shade_of(pose.owner))
  glove(pen, 0.0, white)
  slab(pen, -12.0, -21.0, 24.0, 9.0, color_of(pose.owner), radius: 4.0)
  stroke(pen, 2.2, shade_of(pose.owner))
  pen.restore()
  label(pen, letter_of(pose.hand), pose.at + Point(0.0, 1.0), 17.0, shade_of(pose.owner))
}

const fingertips = [Point(-17.0, 17.0), Point(-5.0, 21.0), Point(8.0, 20.0), Point(21.0, 7.0)]

// Drawing it once with a margin and once without gives the whole shape one outline.
fn glove(pen: Pen, margin: F64, color: Str) {
  for tip in fingertips {
    line(pen, Point(tip.x * 0.55, 2.0), tip, 9.0 + 2.0 * margin, color)
  }

  oval(pen, Point {}, 15.0 + margin, 13.0 + margin, color)
}
