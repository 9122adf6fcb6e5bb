// The reports that --reports checks. The code calls them jobs, since a Report is the survey's own.
import ./hours { Second, Stamp }

pub type HoursCovered = Int where it == 1 or it == 24

pub data Job { folder: Text, name: Text, start: Second, hours: HoursCovered, marker: Stamp }
