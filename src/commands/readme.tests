// The example in README.md. If this has to change, so does that.
import server/scenarios { run_command }
import ../main { output, with_group }
import ../setup { Setup }

const songs = """
  s1,Rain,Ada,30:00
  s2,Sun,Bo,30:00
  s3,Wind,Cy feat. Ada,30:00
  s4,Snow,Di,30:00
  s5,Hail,Ed,30:10

  """

test "the README's example prints as shown" with scenarios {
  with_group(Setup { ..Setup(songs), stations: ["rock", "pop"], artist_gap_minutes: 15 }, () => {
    expect output("g fill rock 2027-03-01T09") == """
      rock 2027-03-01T09, committed
      1  09:00:00  30:10  s5  Hail  Ed
      2  09:30:10  29:50  s1  Rain  Ada  (faded from 30:00)

      """
    expect output("g fill pop 2027-03-01T09") == """
      pop 2027-03-01T09, committed
      1  09:00:00  30:00  s2  Sun   Bo
      2  09:30:00  30:00  s4  Snow  Di
      Passed over:
        s1 "Rain" by Ada at 09:30:00: rock plays it at 09:30:10-10:00:00 (committed)
        s5 "Hail" by Ed at 09:30:00: rock plays it at 09:00:00-09:30:10 (committed)
        s3 "Wind" by Cy; Ada at 09:30:00: rock plays Ada in s1 "Rain" at 09:30:10-10:00:00 (committed)

      """

    input = "add s2\nwhy s2\nquit\n"
    expect run_command("g schedule rock 2027-03-01T10", input: input).stdout == """
      rock 2027-03-01T10, session 3
      Not done: these tracks would clash:
        s2 "Sun" by Bo at 10:00:00: pop plays it at 09:00:00-09:30:00 (committed)
      s2 "Sun" by Bo:
        ruled out 10:00:00-10:30:00: pop plays it at 09:00:00-09:30:00 (committed)

      """
  })
}
