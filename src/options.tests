import ./names { Name }

// The options that --help lists, each as its names and then any word for its value.
fn listed_options() -> List<List<Text>> {
  _ = cli.parse<Options>("rotor", ["--help"]) catch e {
    usages = e.help.map(line => "{line}".trim().cut_text("  ").0.replace(",", ""))
    return usages
      .filter(usage => usage.starts_with("-") and usage != "-h --help")
      .map(usage => usage.words().map(word => "{word}"))
  }

  panic("--help wasn't taken for a request for help")
}

test "every option is in Word, and in option_names if it takes a value" {
  expect listed_options().has(["-b", "--blocked", "LIST"])
  for words in listed_options() {
    spellings = words.filter(word => word.starts_with("-"))
    takes_value = spellings.size < words.size
    for spelling in spellings {
      _ = cli.parse<CommandLine>("rotor", [spelling[..], "1"]) catch _ {
        panic("add {spelling} to Word in options.stet, or giving it will panic")
      }

      if takes_value and spelling.strip_prefix("--") is some(name) and Name.of(name) is not none {
        panic("add {name} to option_names in names.stet, or {name}=1 will pass for a sample")
      }
    }
  }
}

fn job_from(samples: Str, blocked: List<Text> = []) -> Job {
  Options { holes: 4, samples: samples.words().map(word => "{word}"), blocked }.job()
}

test "reads masses, counts and names" {
  expect job_from("12.5 2x0.001 pH=7 x2x=1000000").samples == [
    Sample { name: "", mass: 12_500 },
    Sample { name: "", mass: 1 },
    Sample { name: "", mass: 1 },
    Sample { name: "pH", mass: 7000 },
    Sample { name: "x2x", mass: 1_000_000_000 },
  ]
}

test "refuses a mass that it can't hold exactly, and anything that isn't a sample" {
  expect job_from(each("0", "-1", "1.0005", "1000000.001", "1e99", "5g", "1,5", "a=")) fails _
  expect job_from(each("0x5", "x5", "2x", "-2x5", "2x3x5", "99999999999999999999x5")) fails _
}

test "limits the samples in all" {
  expect job_from("999x1 2").samples.size == 1000
  expect job_from(each("1001x1", "1000x1 2", "1 9223372036854775807x1")) fails _
}

test "counts blocked holes from 1" {
  expect job_from("5", ["1, 4", "4"]).is_blocked == [true, false, false, true]
  expect job_from("5", [each("0", "5", "", "1,", "one")]) fails _
}

test "dummies weigh about what the samples do, unless the tube's limits are given" {
  options = Options { holes: 4, samples: ["7", "5"] }
  expect options.job() is Job { lightest_dummy: 5000, heaviest_dummy: 7000, .. }
  expect Options { ..options, empty_tube: "1", full_tube: "9" }.job()
    is Job { lightest_dummy: 1000, heaviest_dummy: 9000, .. }
  expect Options { ..options, empty_tube: "5.001" }.job() fails _
  expect Options { ..options, full_tube: "6.999" }.job() fails _
}

test "no argument makes it panic" (sample: Text, blocked: Text) {
  _ = Options { holes: 4, samples: [sample], blocked: [blocked] }.job() catch _ {}
}

type Count = Int where 1 <= it <= 5
type Written = List<(Name, Count, Mass)> where 1 <= it.size <= 20

test "every sample is read in order, with its name and its mass to the milligram" (
  batches: Written,
) {
  var arguments = List<Text>(), expected = List<Sample>()
  for (name, count, mass) in batches {
    arguments.push("{name}={count}x{mass / 1000}.{(mass % 1000).zero_pad(3)}")
    for _ in 0..count { expected.push(Sample { name, mass }) }
  }

  expect Options { holes: 4, samples: arguments }.job().samples == expected
}
