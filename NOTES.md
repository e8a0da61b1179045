# Notes

## Open questions
- **How closed is a "closed folder"?** I took it to mean closed to other users. The converter is treated as careless and not as hostile, so it isn't sandboxed: a file that it writes to a fixed path elsewhere gets the strict mask, but isn't seen.
- **Should markers be found inside compressed or encoded results?** They aren't. A marker inside a .nii.gz, or drawn into an image's pixels, is missed.

## Rules that always hold
1. Nothing is released with broader permissions than its policy allows.
2. A file containing a forbidden marker is withheld under all its hard-linked names.
3. Links leading outside the folder are never followed or released.
4. A crashed run releases nothing, whether it's the converter that crashes or the wrapper.
5. No other user can see a result until its writers have ended and it has been checked.
6. Everything that the converter left gets a decision, and the report explains it.
