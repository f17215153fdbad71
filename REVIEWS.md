# Reviews

## 2027-01-07, after `--range` (cc244eb)
One small bug, which needs an unusual option. No beam was stale, used a dead element or was over its limit.

### What was tried
- About 260,000 drawn requests on up to 200 elements, with and without limits and `--range`, against an
  independent sweep of the sky. About 25,000 of them, on up to 40 elements, were also held against an
  independent solver for the lowest peak, the most gain and the least width.
- About 170,000 more arrays, of up to 600 elements, for stalls, panics and slow solves. There were none.
- Four writers on one pipe, with 1, 4 and 256 jobs. Each beam matched the last `ack`, and a run of its own.
- Odd numbers, bytes and line endings, each option's ends, the program piped into itself, and reports that
  name 65,535 elements. A beam for that many was stopped unfinished after 28 minutes, as README.md's
  times would suggest.

### Bugs
1. **`peak_sidelobe_db` can be the string `"-Infinity"`.** Minor: it was only seen with two elements.
   - Input: `-n 2 --sidelobe -6.0205999`, `beam 0 limit -50`.
   - Right answer: -177.56. The reply has equal weights and is widened by 50%, which ends the main lobe
     just short of the null at the horizon. Rule 5 says that the peak is what the weights really give, and
     README.md that it's a level or null.
   - It gave `"peak_sidelobe_db":"-Infinity"`, with exit code 0, which breaks a client that expects a
     number. Nearby, `--sidelobe -3.0102999` gives -157.78 for a real -157.69.

### For the owner to decide
These follow README.md and NOTES.md, but could hurt a user.
1. **Should a plain beam's peak count a sidelobe inside the main lobe's width, as a limited beam's does?**
   With `-n 16 --sidelobe -60` and `fail 7`, `beam 0` reads -30 dB. But its pattern dips to -6.1 dB at
   7 degrees and has another lobe of -5.4 dB at 9.9, well outside its beamwidth of 7.72. Nothing warns of it.
2. **Should a limit be refused when a stricter one is served?** A client would take `limit_unmet` to mean
   that the array can't do it. In each row, the served beam meets the refused limits too. With `--range`
   this is common, even on a healthy array at `--spacing 0.25`. It bears on the open question in NOTES.md.

   | Options | Report | `beam 20 limit` is refused at | and served at | Rule |
   |-|-|-|-|-|
   | `-n 16` | `fail 7` | -19 and -22 | -25 | a dip |
   | `-n 32` | `fail 15` | -25 and -28 | -29 | a dip |
   | `-n 16 --range 31.5` | `fail 3` | -23 and -25 | -26 | no other taper is tried |

3. **Should gain break a near tie for the lowest sidelobe?** With `-n 19` and `fail 2 5 8 11 14 17`, `beam 0`
   has a peak of -6.02 dB and a gain of -4.55 dB. Weights of 6 on elements 0, 3, 6 and so on, and 7 on the
   other live ones, give -5.99 dB with 2.9 dB more gain.
4. **Should a last line with no newline count as a report?** If a monitor dies while writing `fail 12`, and
   the input ends at `fail 1`, element 1 is acknowledged as dead and 12 stays in use. The exit code is 0.
5. **Is it all right for a report to wait through a whole search?** With `-n 1024`, `fail 5 40`,
   `beam 20 limit -35` and a new failure every 2 s, one `ack` took 23.5 s. The beam that's served meanwhile
   doesn't know of that failure.

## 2027-01-07, a second look at the same code (1172c91)
No new bug. The `"-Infinity"` above is still there.

### What was tried
- 417 arrays of 48 to 1,024 elements, healthy or dead at the ends, against Dolph-Chebyshev's closed form
  for the lowest peak, the gain and the least width.
- 900 arrays of 48 to 640 elements, many with dead blocks, every few elements dead or almost none alive,
  steered to where the view changes. Each was held against a sweep of the sky, its mirror image, and its
  other directions' tapers. So were 20 extreme cases of 1,024 elements and up, against the sweep alone.
- Pipes, sockets and terminals, blocking or not, with a slow reader. Signals, a full disk, and a reader that
  left in the middle of 1,500 busy runs. Nothing hung, and each loss of output gave exit code 3 or the signal.
- Reports during up to 256 long solves, which took at most 5 ms, and scans under flapping elements.
- Runs of up to 1.7 million requests, which stayed under 85 MB. With `--range` and an overflowing cache,
  150,000 requests got the same answers forward and backward.

### For the owner to decide
These follow README.md and NOTES.md too, but could hurt a user. The first two matter most.
1. **Should a plain beam be refused, or warn, if `--range` leaves no beam?** With
   `-n 1024 --sidelobe -20 --range 31.5` and no failures, `beam 0` switches off all but elements 0 and 1023.
   It's served with a peak of 0 dB and a gain of -27.09 dB, no warning and exit code 0. Even `limit -10` is
   refused. `-n 256 --sidelobe -20 --range 15.5` does the same. README.md's worst example is -23.55 dB.
2. **Should a looser limit cost more gain than a stricter one?** The plain weights are served if they'll do,
   and otherwise the least width, however much gain a little more would save. With `-n 32 --spacing 0.25`:

   | Report | `beam 0 limit` | `gain_db` | `beamwidth_deg` |
   |-|-|-|-|
   | `fail 0` | -28 | -4.19 | 7.81 |
   | `fail 0` | -30 | -1.13 | 7.87 |
   | `fail 6` | -45 | -4.16 | 8.9 |
   | `fail 6` | -46 | -1.52 | 9.02 |

   At half a wavelength, the most that was seen is 0.24 dB.
3. **How should clients that share a pipe tell whose error is whose?** None of them knows its own line
   numbers, and an error repeats nothing of its request. `beam 55 limit -30` and `beam 70 limit -30` on 16
   elements get one `limit_unmet`, with no direction or limit in it.
4. **Should a report be lost for another's mistake?** One monitor wrote reports of 6,005 bytes, over
   README.md's 4,096, while another wrote short ones. In 86 of 200 runs a short one was lost, so its element
   stayed in use. Those runs had errors, but see question 3. Likewise, `fail 3 16` on 16 elements leaves 3 in use.
5. **Should a restarted worker serve beams before the monitors have reported again?** It gives dead elements
   power until they do, and nothing tells the monitors that it has restarted.
6. **Should a beam that was asked for between two reports be able to skip the first?** From a file with
   `fail 3`, `beam 0`, `repair 3`, `fail 8`, `beam 0`, both beams came out for `"failed":[8]`. That suits a live
   array, but someone who compares failures from a file gets the last one's answer for each.
7. **Should a report wait behind a full queue?** With `-n 64 --spacing 0.35`, a `fail 7` that came after 70,000
   different beams waited 5.3 s, while 4,460 beams were served without knowing of it.
