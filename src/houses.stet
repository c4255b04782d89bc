// The houses that come with the game. In a drawing, # is a wall, W a window and D a door.
import ./plan { Plan }

pub table BuiltIn | title: Str    | hint: Str {
  shed            | "Garden shed" | "One loop. Slow down as the wall grows, and press x before the door."
  studio          | "Studio"      | "A dead end. Print to its tip, then press space and x, and come back."
  cottage         | "Cottage"     | "Two rooms. Each lap crosses both junctions twice, so skip them once."
  bungalow        | "Bungalow"    | "Three rooms. With the flow shut, you can cut across the floor."
  farmhouse       | "Farmhouse"   | "Four rooms. Find a short lap, and keep to the same order every time."
}

pub fn BuiltIn.plan(self) -> Plan {
  match self {
    :shed => Plan("""
      ####WW####
      #........#
      #........#
      #........#
      #........#
      #........#
      ###DD#####
      """)
    :studio => Plan("""
      ###WW######
      #......#..#
      #......#..#
      #......#..#
      #.........#
      #.........#
      ##DD###WW##
      """)
    :cottage => Plan("""
      ##WW#####WW##
      #.....#.....#
      #.....#.....#
      #.....#.....#
      #.....#.....#
      #.....#.....#
      ##DD#####WW##
      """)
    :bungalow => Plan("""
      ###WW####.....
      #.......#.....
      #.......#.....
      #.......#.....
      ##############
      #....#.......#
      #....#.......#
      #....#.......#
      #DD######WW###
      """)
    :farmhouse => Plan("""
      ##WW#####WW##
      #.....#.....#
      #.....#.....#
      #############
      #.....#.....#
      #.....#.....#
      ##WW#####DD##
      """)
  }
}
