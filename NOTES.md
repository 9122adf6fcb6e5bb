# Notes

## Open questions
- **What is a source?** The spec doesn't say. Here it's the path above an hour's folder, so
  `tv/eu/2027/01/08/05` belongs to `tv/eu`. Sources that share one hour's folder aren't told apart.
- **When was a report made?** The survey doesn't see downstream jobs, so it takes the marker's time
  for the report's. Write the marker again after reprocessing, and the hour leaves the list.
- **Which time zone names the folders?** UTC is assumed.
- **What makes a reload deliberate?** A file system doesn't record intent, so it's a guess from the
  pattern of times. Catching up after a very long outage looks the same.

## Rules that must always hold
1. Each hour's bytes divide exactly into on time, late and undetermined.
2. A file whose time ties with the marker is never taken to be on time.
3. An hour with a file that came after its marker, or tied with it, is always listed for
   reprocessing. An hour that couldn't be read in full is never called whole.
4. Hours too recent to have received their stragglers never shape the recommendation.
5. The recommended wait would have captured the chosen share of the bytes, and no shorter one would.
6. Bulk reloads are shown apart, and their bytes never count toward the recommendation.
7. The survey changes nothing that it looks at.
