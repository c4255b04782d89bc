// The houses that the player can print.
import ./job { Job }
import ./plan { Plan }

pub table House | title: Str {
  shed          | "Garden shed"
}

// Each house comes with this much more mix than its walls hold.
const spare_percent = 15

pub fn House.job(self) -> Job {
  plan = @plan()
  Job(plan, plan.volume() * (100 + spare_percent) / 100)
}

pub fn House.plan(self) -> Plan {
  match self {
    :shed => Plan("""
      ####WW####
      #........#
      #........#
      #........#
      #........#
      #........#
      ###DD#####
      """)
  }
}
