# Notes

## Open questions
- **Should the mix be lossless?** The spec asks for a small file and speaks of a "decoded base
  mix", so the mix is lossy.
- **Does the director need stereo?** The spec doesn't say. The mix is mono, and the channels of a
  recording are averaged.
- **What is "silent"?** Here it's having no energy at all. Room noise isn't silence, though it's
  normally too quiet to get a share.

## Rules that must always hold
1. The shares in every cell add up to exactly one whole.
2. If I leave every volume alone, I hear the base mix, sample for sample.
3. A part that's silent throughout a cell gets no share of it, unless all the parts are silent.
4. The maps stay as small as I asked, unless even the coarsest maps are larger.
5. A damaged practice file is refused, and never played as noise.
6. My recordings are never overwritten, and a run that fails leaves no half-written file.
