// The little pictures of people. Well over a thousand are on the screen at once, so each look is
// drawn just once, on a sheet, and copied from there.
import browser
import math { pi, tau }
import ../rules/calls { Call, Effort, Side }
import ./camera { Spot }
import ./colors

// A cell of the sheet, in pixels, and how many of those make a meter.
const cell_width = 48.0
const cell_height = 64.0
const pixels_per_meter = 39.0

const skins: List<Text> = ["#f0c29a", "#c98f62", "#8a5a3c"]
const coats: List<Text> = ["#7a5c48", "#5f6b52", "#8c6f5a", "#66586b", "#9a7b4f", "#55606e"]
const hairs: List<Text> = ["#3a2a22", "#a8763a", "#5c3a26"]

pub type Stance = standing | left_foot | right_foot | shouting

pub type Role = hauler(Call) | onlooker(Int) | elder

// `variety` is any number that stays with a person, and picks their skin and hair.
pub data Figure { role: Role, stance: Stance, variety: Int }

data Outfit { shirt: Text, hat: Text, lean: F64 }

fn all_roles() -> List<Role> {
  var roles = List<Role>()
  for effort in Effort.all {
    for side in Side.all { roles.push(:hauler(Call { effort, side })) }
  }

  roles + List.filled_by(coats.size, coat => Role.onlooker(coat)) + [Role.elder]
}

// The same order as `all_roles`.
fn row_of(role: Role) -> Int {
  match role {
    :hauler(call) => Int(call.effort) * 3 + Int(call.side)
    :onlooker(coat) => 9 + coat % coats.size
    :elder => 9 + coats.size
  }
}

expect all_roles().map(row_of) == List.filled_by(16, row => row)

fn column_of(figure: Figure) -> Int {
  figure.variety % skins.size * Stance.all.size + Int(figure.stance)
}

fn outfit_of(figure: Figure) -> Outfit {
  match figure.role {
    :hauler(call) => Outfit {
      shirt: colors.effort_color(call.effort),
      hat: if figure.variety == 1 and call.side == :straight {
        hairs[0]
      } else {
        colors.call_color(call)
      },
      lean: F64(call.side.sign) * 0.28,
    }
    :onlooker(coat) => Outfit {
      shirt: coats[coat],
      hat: hairs[(coat + figure.variety) % hairs.size],
      lean: 0.0,
    }
    :elder => Outfit { shirt: "#37323f", hat: "#ffffff", lean: 0.12 }
  }
}

pub data Sheet { image: HTMLCanvasElement }

pub fn Sheet.new() -> Sheet {
  roles = all_roles()
  image = document.create_element("canvas")
  image.width = cell_width.to_int_clamped() * skins.size * Stance.all.size
  image.height = cell_height.to_int_clamped() * roles.size
  pen = image.get_context("2d") else panic("a new canvas has a 2D context")
  for row, role in roles {
    for variety in 0..skins.size {
      for stance in Stance.all {
        figure = Figure { role, stance, variety }
        pen.save()
        pen.translate((F64(column_of(figure)) + 0.5) * cell_width, F64(row + 1) * cell_height - 5.0)
        draw(pen, figure)
        pen.restore()
      }
    }
  }

  Sheet { image }
}

// `spot` is where the figure's feet go.
pub fn Sheet.stamp(self, pen: CanvasRenderingContext2D, figure: Figure, spot: Spot) {
  (left, top) = (F64(column_of(figure)) * cell_width, F64(row_of(figure.role)) * cell_height)
  size = spot.scale / pixels_per_meter
  (width, height) = (cell_width * size, cell_height * size)
  (x, y) = (spot.x - width / 2.0, spot.y - height + 5.0 * size)
  pen.draw_image(@image, left, top, cell_width, cell_height, x, y, width, height)
}

// Draws a figure whose feet are at the origin.
fn draw(pen: CanvasRenderingContext2D, figure: Figure) {
  outfit = outfit_of(figure)
  skin = skins[figure.variety]
  oval(pen, 2.0, -1.0, 12.0, 4.5, "rgb(50 30 60 / 0.25)")
  pen.line_cap = :round
  pen.rotate(outfit.lean)
  limb(pen, (-4.0, -16.0), (-4.0, if figure.stance == :left_foot { -7.0 } else { -2.0 }), "#3d3038")
  limb(pen, (4.0, -16.0), (4.0, if figure.stance == :right_foot { -7.0 } else { -2.0 }), "#3d3038")
  if figure.stance is :left_foot { pen.translate(0.0, -1.5) }
  for sign in [-1.0, 1.0] {
    hand = if figure.stance == :shouting { (sign * 13.0, -49.0) } else { (sign * 11.0, -21.0) }
    limb(pen, (sign * 8.0, -31.0), hand, skin)
  }

  oval(pen, 0.0, -24.0, 11.0, 13.5, "rgb(45 25 35 / 0.75)")
  oval(pen, 0.0, -24.5, 9.8, 12.2, outfit.shirt)
  oval(pen, 0.0, -41.0, 8.2, 8.2, "rgb(45 25 35 / 0.75)")
  oval(pen, 0.0, -41.0, 7.0, 7.0, skin)
  pen.fill_style = outfit.hat
  pen.begin_path()
  pen.arc(0.0, -41.5, 7.4, pi - 0.35, tau + 0.35)
  pen.fill()
}

fn oval(pen: CanvasRenderingContext2D, x: F64, y: F64, across: F64, down: F64, paint: Str) {
  pen.fill_style = paint
  pen.begin_path()
  pen.ellipse(x, y, across, down, 0, 0, tau)
  pen.fill()
}

fn limb(pen: CanvasRenderingContext2D, from: (F64, F64), to: (F64, F64), paint: Str) {
  pen.stroke_style = paint
  pen.line_width = 5
  pen.begin_path()
  pen.move_to(from.0, from.1)
  pen.line_to(to.0, to.1)
  pen.stroke()
}
