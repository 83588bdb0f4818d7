// Picks out a string's weakest jars.
import ./discharge { Volts }

pub data Jar { name: Text, volts: Volts }

// Returns the three lowest jars, lowest first. Jars that tie keep their order.
pub fn weakest(jars: [Jar]) -> List<Jar> {
  claim result.size == min(jars.size, 3)
  claim every named in result {
    result.count(jar => jar == named) <= jars.count(jar => jar == named)
  }

  claim every i in 1..result.size { result[i - 1].volts <= result[i].volts }

  // No jar is passed over for a stronger one.
  claim every jar in jars {
    result.has(jar) or every named in result { named.volts <= jar.volts }
  }

  jars.sorted_by(jar => jar.volts).first_items(3)
}
