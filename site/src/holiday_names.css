p { max-width: none; font-size: .8rem; overflow-wrap: anywhere }
