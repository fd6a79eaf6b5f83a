# Court maintenance windows

An HTTP service that books downtime for a court's filing systems, and shows which filing deadlines
each window would extend.
