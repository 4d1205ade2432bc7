fieldset label { overflow-wrap: anywhere }
