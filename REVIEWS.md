# Reviews

## 2027-01-07, after `--range` (cc244eb)
One small bug, which needs an unusual option. No beam was stale, used a dead element or was over its limit.

### What was tried
- About 260,000 drawn requests on up to 200 elements, with and without limits and `--range`, against an
  independent sweep of the sky. About 25,000 of them, on up to 40 elements, were also held against an
  independent solver for the lowest peak, the most gain and the least width.
- About 170,000 more arrays, of up to 600 elements, for stalls, panics and slow solves. There were none.
- Four writers on one pipe, with 1, 4 and 256 jobs. Each beam matched the last `ack`, and a run of its own.
- Odd numbers, bytes and line endings, each option's ends, the program piped into itself, and reports that
  name 65,535 elements. A beam for that many was stopped unfinished after 28 minutes, as README.md's
  times would suggest.

### Bugs
1. **`peak_sidelobe_db` can be the string `"-Infinity"`.** Minor: it was only seen with two elements.
   - Input: `-n 2 --sidelobe -6.0205999`, `beam 0 limit -50`.
   - Right answer: -177.56. The reply has equal weights and is widened by 50%, which ends the main lobe
     just short of the null at the horizon. Rule 5 says that the peak is what the weights really give, and
     README.md that it's a level or null.
   - It gave `"peak_sidelobe_db":"-Infinity"`, with exit code 0, which breaks a client that expects a
     number. Nearby, `--sidelobe -3.0102999` gives -157.78 for a real -157.69.

### For the owner to decide
These follow README.md and NOTES.md, but could hurt a user.
1. **Should a plain beam's peak count a sidelobe inside the main lobe's width, as a limited beam's does?**
   With `-n 16 --sidelobe -60` and `fail 7`, `beam 0` reads -30 dB. But its pattern dips to -6.1 dB at
   7 degrees and has another lobe of -5.4 dB at 9.9, well outside its beamwidth of 7.72. Nothing warns of it.
2. **Should a limit be refused when a stricter one is served?** A client would take `limit_unmet` to mean
   that the array can't do it. In each row, the served beam meets the refused limits too. With `--range`
   this is common, even on a healthy array at `--spacing 0.25`. It bears on the open question in NOTES.md.

   | Options | Report | `beam 20 limit` is refused at | and served at | Rule |
   |-|-|-|-|-|
   | `-n 16` | `fail 7` | -19 and -22 | -25 | a dip |
   | `-n 32` | `fail 15` | -25 and -28 | -29 | a dip |
   | `-n 16 --range 31.5` | `fail 3` | -23 and -25 | -26 | no other taper is tried |

3. **Should gain break a near tie for the lowest sidelobe?** With `-n 19` and `fail 2 5 8 11 14 17`, `beam 0`
   has a peak of -6.02 dB and a gain of -4.55 dB. Weights of 6 on elements 0, 3, 6 and so on, and 7 on the
   other live ones, give -5.99 dB with 2.9 dB more gain.
4. **Should a last line with no newline count as a report?** If a monitor dies while writing `fail 12`, and
   the input ends at `fail 1`, element 1 is acknowledged as dead and 12 stays in use. The exit code is 0.
5. **Is it all right for a report to wait through a whole search?** With `-n 1024`, `fail 5 40`,
   `beam 20 limit -35` and a new failure every 2 s, one `ack` took 23.5 s. The beam that's served meanwhile
   doesn't know of that failure.
