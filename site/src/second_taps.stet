// A press that moves the view leaves the finger over something that it wasn't aimed at.
