# Will Every Task Finish

A timing server that bounds the response times of onboard tasks.

    stet build
    tmp/main --listen 127.0.0.1:7400

Send one JSON object on a line, such as `{"call":"model"}`. The reply is a line for each event, and ends with `done` or `error`.
