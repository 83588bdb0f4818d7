// Picks out a string's weakest jars.
import ./discharge { Volts }

pub data Jar { name: Text, volts: Volts }

// Whether `named` is the three lowest of `jars`, lowest first, with no jar passed over for a
// stronger one.
pub spec fn are_weakest(named: [Jar], jars: [Jar]) -> Bool {
  named.size == min(jars.size, 3)
    and (every weak in named {
      named.count(jar => jar == weak) <= jars.count(jar => jar == weak)
    })
    and (every i in 1..named.size { named[i - 1].volts <= named[i].volts })
    and (every jar in jars {
      named.has(jar) or every weak in named { weak.volts <= jar.volts }
    })
}

// Jars that tie keep their order.
pub fn weakest(jars: [Jar]) -> List<Jar> {
  claim are_weakest(result, jars)

  jars.sorted_by(jar => jar.volts).first_items(3)
}
