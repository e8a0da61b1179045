# airlock

Runs a converter in a closed folder, and inspects the modes, links and contents of everything it made before releasing any of it.
