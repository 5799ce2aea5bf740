// The author's plugin, and the others that she has loaded, in the order that they were loaded.
import ./plugin { Plugin }

pub data Workspace { mine: Plugin, others: List<Plugin> }
