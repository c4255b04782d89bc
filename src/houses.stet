// The houses that the player can print.
import ./plan { Plan }

pub table House | title: Str {
  shed          | "Garden shed"
}

pub fn House.plan(self) -> Plan {
  match self {
    :shed => Plan("""
      ####WW####
      #........#
      #........#
      #........#
      #........#
      #........#
      ###DD#####
      """)
  }
}
