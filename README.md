# Bench pacemaker simulator

An invented two-chamber pacemaker and a made-up heart, behind a framed TCP protocol.
