// Plans the crane moves that dig a container out of a yard, and has the crane carry them out.
import ./crane
import ./planner
