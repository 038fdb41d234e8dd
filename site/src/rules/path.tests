// A path may pass under itself, but not turn back in a tube or go through one twice.
expect never_retraces([36, 37, 38, 2, 37, 73])
expect not never_retraces([36, 37, 38, 37, 73])
expect not never_retraces([36, 37, 38, 2, 37, 38])
