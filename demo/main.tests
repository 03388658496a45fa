import system { FakeEnv, FakeLog, FakeStdout }

fn run(arguments: [Text]) -> (u8, Text) {
  var stdout = FakeStdout.new()
  code = with Console = edit stdout, Log = FakeLog.new(), Env = FakeEnv { arguments } { main() }
  (code, stdout.out.utf8_lossy())
}

test "the lesson wraps, and splits its longest word" {
  (code, printed) = run(["48"])
  expect code == 0
  expect printed == """
    Kedimiz     evlerinizden            geldi.
    kedi -miz   ev    -ler -iniz -den   gel  -di
    cat  our    house PL   your  from   come PAST
    ‘Our cat came from your houses.’

    Etekleri         zil    çalıyor.
    etek  -ler -i    zil    çal  -ıyor
    skirt PL   her   bell   ring PROG
    = be overjoyed
    ‘She is over the moon.’

    Çekoslovakyalılaştıramadık.
    Çekoslovakya   -lı  -laş   -tır -ama   -dık
    Czechoslovakia from become CAUS unable PAST.1PL
    ‘We were not able to turn them into people from
    Czechoslovakia.’

    """

  expect run(["44"]).1.ends_with("\n\n-dık\nPAST.1PL\nfrom Czechoslovakia.’\n")
}

test "at the default width, the last sentence has a line to itself" {
  expect run([]).1.ends_with("""

    çalıyor.
    çal  -ıyor
    ring PROG

    Çekoslovakyalılaştıramadık.
    Çekoslovakya   -lı  -laş   -tır -ama   -dık
    Czechoslovakia from become CAUS unable PAST.1PL
    ‘We were not able to turn them into people from Czechoslovakia.’

    """)
}

test "tiers are hidden by name" {
  (_, printed) = run(["80", "parts", "glosses", "idioms", "translation"])
  expect printed.starts_with("Kedimiz   evlerinizden   geldi.   Etekleri   zil   çalıyor.\n\n")
}

test "a bad width or name is refused" {
  expect run([each("wide", "-1")]) == (2, "")
  expect run(["40", "verbs"]) == (2, "")
}
